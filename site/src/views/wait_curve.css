figure { margin: 0 }
figcaption { margin: 0 0 0.4rem; font-size: inherit; color: inherit }
svg { display: block; width: 100%; max-width: 30rem }
text { font-size: 11px; fill: var(--muted-foreground) }
polyline { fill: none; stroke-linejoin: round; stroke-linecap: round }

.grid { stroke: var(--border) }
.area { fill: var(--gold); opacity: 0.16 }
.now { stroke: var(--gold); stroke-width: 2.5 }
.before { stroke: var(--muted-foreground); stroke-width: 1.5; stroke-dasharray: 4 5 }
.drop { stroke: var(--primary-text) }
.marker { fill: var(--primary-text); stroke: var(--card); stroke-width: 2 }
.marked { font-weight: 700; fill: var(--primary-text) }
