.editor { --code-min-height: 13rem; --code-max-height: 13rem; width: 64rem; max-width: calc(100vw - 1.5rem) }

form { max-width: none }

.halves { display: grid; grid-template-columns: repeat(auto-fit, minmax(min(20rem, 100%), 1fr)); align-items: start; gap: 1rem 1.5rem }
.halves > div { --gap: 0.7rem; min-width: 0 }

.saved-trace { display: grid; grid-template-columns: minmax(0, 1fr); gap: 0.25rem }
.saved-trace > small { color: var(--mask) }

footer small { display: flex; flex: 1 1 16rem; align-items: center; gap: 0.4rem; color: var(--muted-foreground) }
