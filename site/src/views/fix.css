header { display: flex; flex-wrap: wrap; align-items: start; gap: 0.5rem 1rem }
hgroup { flex: 1 1 16rem; min-width: 0; overflow-wrap: anywhere }
h2 { font-size: 1.45rem; line-height: 1.2 }

.buttons { display: flex; flex-wrap: wrap; gap: 0.25rem }

.advice { display: grid; grid-template-columns: repeat(auto-fit, minmax(min(16rem, 100%), 1fr)); gap: 0.75rem 2rem }
.advice p { margin: 0.2rem 0 0; overflow-wrap: anywhere; white-space: pre-line }
