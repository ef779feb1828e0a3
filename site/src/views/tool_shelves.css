.shelves { display: grid; grid-template-columns: repeat(auto-fill, minmax(14rem, 1fr)); gap: 0.75rem; margin-top: 0.5rem; overflow-wrap: anywhere }

h2 { font-size: 1.25rem }

ul { margin: 0.6rem 0 0; padding: 0; font-size: 0.82rem; line-height: 1.3; list-style: none }
li { margin: 0; border-top: 1px solid var(--border) }

a { display: block; padding-block: 0.45rem; color: var(--primary-text); text-decoration: none }
a:hover { text-decoration: underline }
.all { font-weight: 600 }
