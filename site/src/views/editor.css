.editor { --code-min-height: 13rem; --code-max-height: 13rem; width: 64rem; max-width: calc(100vw - 1.5rem) }

form { max-width: none }
h2 { font-size: 1.45rem }

.halves { display: grid; grid-template-columns: repeat(auto-fit, minmax(min(20rem, 100%), 1fr)); align-items: start; gap: 1rem 1.5rem }
.halves > div { --gap: 0.7rem; min-width: 0 }

.field { display: grid; grid-template-columns: minmax(0, 1fr); gap: 0.25rem }
.field > textarea { min-height: 3.6rem }

.saved-as { border-radius: 6px; background: var(--mask-wash); padding: 0.2rem 0.5rem; color: var(--mask); overflow-wrap: anywhere }

footer small { display: flex; flex: 1 1 16rem; align-items: center; gap: 0.4rem; color: var(--muted-foreground) }
