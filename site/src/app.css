.bar, .reminder, main { max-width: 86rem; margin-inline: auto; padding-inline: clamp(0.75rem, 2.5vw, 2rem) }

.bar { display: flex; flex-wrap: wrap; align-items: center; gap: 0.5rem 1.5rem; padding-block: 0.85rem }

.reminder { outline: none }

.name {
  display: flex;
  align-items: center;
  gap: 0.5rem;
  color: var(--primary-text);
  font: 700 1.2rem var(--font-heading);
}

main { display: grid; grid-template-columns: minmax(0, 1fr); gap: 1.25rem; padding-block: 0 3rem }

nav { display: flex; flex: 1; gap: 0.25rem }
nav a { border-radius: 1rem; padding: 0.3rem 0.85rem; color: var(--muted-foreground); font-weight: 600; text-decoration: none }
nav a:hover { color: var(--foreground) }
nav a[aria-current] { background: var(--sheet); box-shadow: 0 0 0 1px var(--border); color: var(--foreground) }
