.unfinished {
  display: flex;
  flex-wrap: wrap;
  align-items: center;
  gap: 0.5rem 1rem;
  margin-bottom: 1.25rem;
  border-radius: 14px;
  background: var(--mask-wash);
  padding: 0.6rem clamp(0.85rem, 2.5vw, 1.25rem);
}

p { flex: 1 1 14rem; min-width: 0; margin: 0; font-weight: 600; overflow-wrap: anywhere }
