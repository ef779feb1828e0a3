hgroup { margin-block: 1.5rem 0.5rem }
h1 { font-size: clamp(1.7rem, 4vw, 2.7rem); line-height: 1.15 }
hgroup p { margin-top: 0.5rem; font-size: 1.05rem }

.intake { display: grid; grid-template-columns: minmax(0, 3fr) minmax(0, 2fr); gap: 1.25rem }

.listed { align-items: start }
.listed > :global(:first-child) { grid-column: 1 / -1 }

.how { display: grid; align-content: space-evenly; gap: 0.9rem; margin: 0; list-style: none }
.how li { display: flex; align-items: center; gap: 1rem; margin: 0 }
.how b { display: block; color: var(--foreground) }
.how p { margin: 0; color: var(--muted-foreground) }

.how :global(svg) {
  flex: none;
  box-sizing: content-box;
  width: 1.25rem;
  height: 1.25rem;
  border-radius: 50%;
  background: var(--shared-wash);
  padding: 0.65rem;
  color: var(--shared);
}

@media (max-width: 1150px) {
  .intake.listed { grid-template-columns: minmax(0, 1fr) }
}

@media (max-width: 900px) {
  .intake { grid-template-columns: minmax(0, 1fr) }
}
