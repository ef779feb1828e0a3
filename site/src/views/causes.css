.causes { display: flex; flex-direction: column; gap: 0.6rem }

header { display: flex; align-items: center; justify-content: space-between }

ol { flex: 1; max-height: 13rem; overflow-y: auto; margin: 0; padding: 0; list-style: none }
ol li { border-inline-start: 3px solid var(--border); padding: 0.15rem 0.75rem }
ol li + li { margin-top: 0.4rem }
ol small { margin-inline-start: 0.5rem; color: var(--muted-foreground); white-space: nowrap }
ol strong { font-size: 0.86rem }
ol .root { border-color: var(--failure) }
.root strong { color: var(--failure) }

.tally { display: flex; height: 0.45rem; overflow: hidden; border-radius: 1rem }
.telling { background: var(--shared) }
.noise { background: light-dark(#cfcac0, #555a58) }
.repeats { background: light-dark(#8d9fd0, #7386bd) }

.legend { display: flex; flex-wrap: wrap; gap: 0 1rem; margin: 0.4rem 0 0; padding: 0; font-size: 0.8rem; list-style: none }
.legend li { margin: 0 }
.legend i { display: inline-block; width: 0.55rem; height: 0.55rem; margin-inline-end: 0.35rem; border-radius: 50% }
