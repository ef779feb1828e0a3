.line { display: flex; align-items: center; min-width: 0; border-radius: 6px; font-size: 0.82rem; line-height: 1.3 }
.paired { border-radius: 6px 0 0 6px; background: var(--shared-wash) }
.mirrored { flex-direction: row-reverse }
.paired.mirrored { border-radius: 0 6px 6px 0 }

small { color: var(--muted-foreground); font-size: 0.72rem; overflow-wrap: anywhere }

.call, .cause, .folded, .gap { flex: 1; min-width: 0; padding: 0.3rem 0.6rem }
.call { display: grid }
.paired .name { font-weight: 700 }
.ignored { color: var(--muted-foreground) }

.times {
  margin-inline-start: 0.4rem;
  border-radius: 1rem;
  background: light-dark(#e2e8f8, #2b3552);
  padding: 0 0.4rem;
  font-size: 0.72rem;
  white-space: nowrap;
}

.cause { align-self: stretch; border-radius: 6px; background: var(--muted); padding-block: 0.45rem }
.cause strong { display: flex; align-items: center; gap: 0.35rem; margin-bottom: 0.15rem }
.root { background: var(--failure-wash) }
.root strong { color: var(--failure) }

.folded { display: flex; align-items: center; gap: 0.6rem; color: var(--muted-foreground); font-size: 0.72rem }
.folded::before, .folded::after { flex: 1; border-top: 1px dashed var(--border); content: "" }

.gap {
  align-self: stretch;
  border-radius: 6px;
  background: repeating-linear-gradient(135deg, var(--border) 0 1px, transparent 1px 7px);
  opacity: 0.7;
}

.weight { display: flex; flex: none; justify-content: end; width: 20% }
.weight i { height: 0.55rem; border-radius: 1rem 0 0 1rem; background: light-dark(#c4beb2, #626866) }
.paired i { background: var(--shared) }
.mirrored .weight { justify-content: start }
.mirrored i { border-radius: 0 1rem 1rem 0 }

@media (max-width: 640px) {
  .line { font-size: 0.7rem }
  .mono { font-family: inherit }
  .cause :global(svg) { display: none }
  .call, .cause { padding-inline: 0.3rem }
  .weight { width: 10% }
}
