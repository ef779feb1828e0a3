.unfinished {
  display: flex;
  flex-wrap: wrap;
  align-items: center;
  gap: 0.5rem 1rem;
  border-radius: 14px;
  background: var(--mask-wash);
  padding: 0.6rem 1.25rem;
}

p { flex: 1 1 14rem; min-width: 0; margin: 0; overflow: hidden; font-weight: 600; text-overflow: ellipsis; white-space: nowrap }
