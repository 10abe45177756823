.ranking { display: grid; grid-template-columns: minmax(0, 1fr); gap: 0.5rem; padding: 1rem; background: var(--background) }
h2 { margin: 0; font-size: 1rem }
.ranking :global(tr[aria-current="true"]) { --row-background: var(--muted) }

.row-link { min-width: 11rem }
.own-time { display: inline-flex; align-items: center; gap: 0.625rem }
.share { width: 2.25rem }
.gap { padding: 0 0.375rem; border: 1px dashed; border-radius: 4px; color: var(--time) }

.bar {
  width: clamp(3rem, 6vw, 10rem);
  height: 0.5rem;
  border-radius: 2px;
  background: linear-gradient(var(--time) 0 0) left / var(--share) no-repeat var(--border);
}

.verdict { color: var(--ink-text) }
.verdict.tone-blamed { font-weight: 700 }
