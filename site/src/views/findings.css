section { font-size: 0.875rem }
.part { display: grid; gap: 0.25rem; padding: 0.625rem 1rem 0.75rem; border-bottom: 1px solid var(--border) }
header { display: flex; align-items: center; gap: 0.5rem }
h2 { flex: 1; margin: 0; color: var(--muted-foreground); font-size: 0.875rem; letter-spacing: 0 }
ul { display: grid; gap: 0.5rem; max-height: 11rem; margin: 0; padding: 0; overflow-y: auto; list-style: none }
li, p { margin: 0 }
.headline { color: var(--ink-text); font-size: 1rem; outline-offset: -2px }

footer { display: flex; flex-wrap: wrap; align-items: center; gap: 0 0.75rem; padding: 0.25rem 0.5rem 0.25rem 1rem }
footer span { color: var(--muted-foreground); font-size: 0.8125rem }
footer button { margin-inline-start: auto }
