header { display: flex; flex-wrap: wrap; align-items: start; gap: 0.5rem 1rem }
hgroup { flex: 1 1 16rem; min-width: 0; overflow-wrap: anywhere }

.buttons { display: flex; flex-wrap: wrap; gap: 0.25rem }

.advice { display: flex; flex-wrap: wrap; gap: 0.5rem 2rem }
.advice section { flex: 2 1 14rem; min-width: 0 }
.advice section:last-child { flex: 3 1 22rem }
.advice p { margin: 0.2rem 0 0.5rem; overflow-wrap: anywhere; white-space: pre-line }
