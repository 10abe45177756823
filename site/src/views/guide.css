.guide { width: 44rem; max-width: calc(100vw - 1.5rem) }
h2, p, dl, dt, dd { margin: 0 }
.terms { display: grid; grid-template-columns: auto 1fr; gap: 0.5rem 1rem; padding-bottom: 1rem; border-bottom: 1px solid var(--border) }
.terms dt { color: var(--ink-text, var(--foreground)); font-size: inherit; font-weight: 600 }
