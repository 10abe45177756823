section { font-size: 0.875rem }
header { display: flex; align-items: start; padding: 0.75rem 0.5rem 0.75rem 1rem }
hgroup { flex: 1; min-width: 0; margin: 0 }
hgroup p { font-size: 0.8125rem }
h2, h3, p, dl, dt, dd { margin: 0 }
h2 { font-size: 1rem; overflow-wrap: anywhere }
h3 { display: flex; justify-content: space-between; font-size: 0.875rem }
.verdict { color: var(--ink-text) }

.part { display: grid; gap: 0.5rem; padding: 0.75rem 1rem; border-top: 1px solid var(--border) }

dl { display: block }
.sum { display: flex; align-items: baseline; gap: 0.75rem; font-variant-numeric: tabular-nums }
dt { max-width: 9rem; color: inherit; font: inherit; overflow-wrap: anywhere }
.working { flex: 1; color: var(--muted-foreground); text-align: end }
.total { min-width: 5.75rem; font-weight: 600; text-align: end; white-space: nowrap }

.related { display: grid; grid-template-columns: 5.5rem 1fr }
.links { display: flex; flex-wrap: wrap; gap: 0.25rem 0.75rem; max-height: 9rem; overflow-y: auto }

.details { gap: 0.25rem; font-family: var(--mono); font-size: 0.75rem; overflow-wrap: anywhere }
.details p { padding-left: 2ch; text-indent: -2ch }

/* In a narrow window, selecting a step scrolls to its title, and should show what's under that too. */
@media (max-width: 78rem) {
  hgroup { scroll-margin: 1rem 0 50vh }
}
