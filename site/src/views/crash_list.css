.crashes { display: grid; grid-template-columns: minmax(0, 1fr); gap: 0.6rem }
.crashes > button { justify-self: start }

h2 { margin: 0; font-size: 1.25rem }

.rows :global(tr:not(:hover, :has([aria-current]))) { --row-background: var(--sheet) }
.rows :global(th) { background: var(--sheet) }

@media screen {
  .long .rows { max-height: 75vh }
}

.row-link { display: grid; justify-content: start; gap: 0; padding-block: 0.25rem; text-align: start; white-space: normal; line-height: 1.35 }
.mono, .said { font-size: 0.84rem }
.kind { color: var(--failure) }
.call { display: inline-block; color: var(--muted-foreground); font-weight: 400 }

.said {
  display: -webkit-box;
  overflow: hidden;
  -webkit-box-orient: vertical;
  -webkit-line-clamp: 2;
  font-weight: 400;
  overflow-wrap: anywhere;
}

.best { display: grid; line-height: 1.35 }
.best b { color: var(--shared) }
.best small { color: var(--muted-foreground); overflow-wrap: anywhere }
.outcome { white-space: nowrap }
