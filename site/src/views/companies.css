.profit { color: var(--profit) }
.votes { color: var(--votes) }

.gap { display: block }
.scale { stroke: light-dark(#c9c2b5, #544e46) }
.span { stroke: var(--muted-foreground); stroke-width: 3 }
circle.profit { fill: currentColor }
circle.votes { fill: var(--card); stroke: currentColor; stroke-width: 2 }

.grip[data-grip="controlled"] { background: var(--votes); color: var(--card) }
.grip[data-grip="parent"] { background: var(--foreground); color: var(--card) }

.sum { margin: 0; overflow-wrap: anywhere; color: var(--muted-foreground) }
.sum b { color: var(--profit) }
