.facets { display: grid; gap: 0.4rem }
.tool { display: flex; flex-wrap: wrap; gap: 0.2rem }

button {
  gap: 0.3rem;
  min-height: 1.75rem;
  border: 1px solid var(--border);
  border-radius: 7px;
  background: var(--sheet);
  padding: 0 0.3rem 0 0.45rem;
  font-size: 0.8rem;
}

button:hover { border-color: var(--shared) }
button[aria-pressed="true"] { border-color: var(--primary); background: var(--primary); color: var(--primary-foreground) }

small {
  min-width: 1rem;
  border-radius: 1rem;
  background: color-mix(in srgb, currentColor 12%, transparent);
  color: inherit;
  font-size: 0.68rem;
  line-height: 1rem;
}
