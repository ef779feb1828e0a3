.message {
  display: -webkit-box;
  overflow: hidden;
  -webkit-box-orient: vertical;
  -webkit-line-clamp: 4;
  font-size: 0.84rem;
  overflow-wrap: anywhere;
}

mark {
  border-radius: 4px;
  background: var(--mask-wash);
  padding: 0.05em 0.4em;
  color: var(--mask);
  font: 0.9em var(--mono);
}
