figure { margin: 0 }
figcaption { font-size: .85rem; color: var(--muted-foreground) }
.scroller { overflow-x: auto }
.scroller > svg { display: block; width: 100% }

text { fill: var(--foreground); font-size: 13px }
.quiet { fill: var(--muted-foreground); font-size: 12px }
line { stroke: var(--border) }

.uncut, .cloth { fill: light-dark(#f6ecdc, #352e27) }
.cleaning { fill: light-dark(#e6d3b4, #524535) }
.hem { stroke: var(--tone); stroke-width: 2 }
circle { fill: var(--tone) }
.turn { fill: var(--background); font-size: 12px; font-weight: 600; text-anchor: middle }

/* A hem is only tacked until its bride accepts. */
.proposed .hem, .invited .hem { stroke-dasharray: 5 4 }
.proposed { --tone: var(--primary-text) }
.invited { --tone: var(--warning) }
.accepted { --tone: var(--success) }
.worn { --tone: var(--muted-foreground) }
