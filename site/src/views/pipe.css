path { fill: none; transition: stroke-width 0.25s, stroke 0.25s }
.actual { stroke: var(--ink) }
.dry .actual { stroke-dasharray: 4 4 }
.expected { stroke: var(--foreground); opacity: 0.2 }
.dry .ripples { display: none }

@media (prefers-reduced-motion: no-preference) {
  .ripples { stroke: #fff6; stroke-dasharray: 3 13; animation: rise 0.9s linear 6 }
}

@keyframes rise { to { stroke-dashoffset: -16 } }

text { paint-order: stroke; stroke: var(--paper); stroke-width: 3px; stroke-linejoin: round }
.left { text-anchor: end }
.rows { fill: var(--foreground); font-size: 14px; font-weight: 600 }
.guess { fill: var(--muted-foreground); font-size: 13px }
