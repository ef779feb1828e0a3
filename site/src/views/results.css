.results { display: grid; grid-template-columns: 21rem minmax(0, 1fr); align-items: start; gap: 1.25rem }

aside, article { display: grid; grid-template-columns: minmax(0, 1fr) }
aside { gap: 0.5rem }
article { gap: 0.9rem }

.count { display: flex; align-items: center; justify-content: space-between; height: 1.5rem; margin-top: 0.5rem; font-size: 0.8rem }

.match {
  display: flex;
  align-items: center;
  justify-content: start;
  gap: 0.8rem;
  border: 1px solid var(--border);
  border-radius: 12px;
  background: var(--sheet);
  padding: 0.7rem 0.8rem;
  text-align: start;
  white-space: normal;
}

.match:hover { border-color: var(--shared) }
.match[aria-current="true"] { border-color: var(--shared); box-shadow: 0 0 0 1px var(--shared) }

.strong { --strength: var(--shared) }
.likely { --strength: light-dark(#96600a, #e8b657) }
.weak { --strength: var(--muted-foreground) }

.about { display: grid; gap: 0.1rem; line-height: 1.3; overflow-wrap: anywhere }
.about .eyebrow { color: var(--strength); font-size: 0.66rem }
.about small { color: var(--muted-foreground) }

.dial {
  flex: none;
  border-radius: 50%;
  background: conic-gradient(var(--strength) var(--score), var(--border) 0);
  padding: 4px;
}

.dial span {
  display: grid;
  place-items: center;
  width: 2.4rem;
  height: 2.4rem;
  border-radius: 50%;
  background: var(--sheet);
  font-weight: 700;
}

@media (max-width: 1000px) {
  .results { grid-template-columns: minmax(0, 1fr) }
}
