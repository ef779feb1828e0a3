.field { display: grid; grid-template-columns: minmax(0, 1fr); gap: 0.25rem }
.field > textarea { min-height: 3.6rem }
#snippet { font-family: var(--mono) }

.saved-as { border-radius: 6px; background: var(--mask-wash); padding: 0.2rem 0.5rem; color: var(--mask); overflow-wrap: anywhere }
