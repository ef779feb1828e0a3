.stepper {
  display: flex;
  align-items: center;
  justify-content: space-between;
  gap: 0.5rem;
  border-bottom: 1px solid var(--border);
  padding-bottom: 0.7rem;
}

p { margin: 0; font-size: 0.86rem; text-align: center }
