.traces { display: grid; grid-template-columns: minmax(0, 1fr); gap: 0.5rem; border-top: 1px solid var(--border); padding-top: 0.8rem }

header { display: flex; flex-wrap: wrap; align-items: center; justify-content: space-between; gap: 0.25rem 1rem }
header p { margin: 0; font-weight: 600 }

ol { display: grid; gap: 2px; margin: 0; padding: 0; list-style: none }
li { margin: 0 }

.pair { display: grid; grid-template-columns: minmax(0, 1fr) 1.1rem minmax(0, 1fr) }

.joint { position: relative; display: grid; place-items: center }
.shared .joint { background: linear-gradient(var(--shared) 0 0) center / 100% 0.55rem no-repeat var(--shared-wash) }

.joint :global(svg) {
  width: 1.1rem;
  height: 1.1rem;
  border-radius: 50%;
  background: var(--shared);
  padding: 2px;
  color: var(--sheet);
}
