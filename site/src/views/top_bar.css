header { display: flex; flex-wrap: wrap; align-items: center; gap: 0.625rem 2rem; padding: 0.875rem 0 }
h1 { display: flex; align-items: center; gap: 0.5rem; margin: 0; font-size: 1.125rem; white-space: nowrap }
h1 :global(svg) { color: var(--primary-text) }
.plans { display: flex; align-items: center; gap: 0.625rem; overflow-x: auto; white-space: nowrap }
.end { margin-inline-start: auto }
.segmented { flex: none; max-width: none }

@media (max-width: 72rem) {
  header { column-gap: 0.5rem }
  .plans { order: 1; width: 100% }
}

@media (max-width: 30rem) {
  h1 { font-size: 1rem }
  .end { --gap: 0 }
  .primary :global(svg) { display: none }
}
