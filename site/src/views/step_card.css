foreignObject { overflow: visible }

/* The bar along the bottom is the step's share of the time. */
.step-card {
  display: grid;
  grid-template-columns: minmax(0, 1fr);
  align-content: center;
  gap: 2px;
  width: 100%;
  height: 100%;
  padding: 0 10px 4px;
  border: 1.5px solid color-mix(in srgb, var(--ink) 60%, var(--card));
  border-radius: 9px;
  background: linear-gradient(var(--time) 0 0) left bottom / var(--share) 5px no-repeat var(--card);
  font-size: 15px;
  line-height: 1.25;
  text-align: start;
  cursor: pointer;
}

.step-card:hover { border-color: var(--ink-text) }
.step-card.tone-blamed { border-color: var(--ink); background-color: color-mix(in srgb, var(--ink) 9%, var(--card)) }
.step-card.tone-idle { border-style: dashed; border-color: var(--ink) }
.step-card[aria-current="true"] { box-shadow: 0 0 0 2px var(--paper), 0 0 0 4px var(--foreground) }
.step-card:focus-visible { outline-offset: 5px }

.line { display: flex; align-items: baseline; gap: 6px; white-space: nowrap }
strong, .target { flex: 1; overflow: hidden; text-overflow: ellipsis }
.ordinal, .target { color: var(--muted-foreground); font-size: 13px }
.time { color: var(--time); font-size: 14px; font-weight: 600 }
.gap { padding: 0 4px; border: 1px dashed; border-radius: 4px; font-size: 13px }
.verdict { color: var(--ink-text); font-size: 13px }
.tone-blamed .verdict { font-weight: 700 }
