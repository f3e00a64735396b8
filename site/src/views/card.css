.company { cursor: pointer; outline: none }
.face { fill: var(--card); stroke: light-dark(#c9c2b5, #544e46); stroke-width: 1.25; transition: fill 0.2s }
.name { fill: var(--foreground); font: 700 15px var(--font-heading) }
.about { fill: var(--muted-foreground); font-size: 11px }

[data-grip="controlled"] .face { fill: color-mix(in oklab, var(--votes) 8%, var(--card)); stroke: var(--votes) }
[data-grip="parent"] .face { fill: var(--foreground); stroke: var(--foreground) }
[data-grip="parent"] text { fill: var(--card) }

.company:hover .face, .target .face { stroke: var(--foreground); stroke-width: 2 }
.company:focus-visible .face { stroke: var(--ring); stroke-width: 4 }

.tab rect { fill: var(--foreground) }
.tab text { fill: var(--card); font-size: 9px; font-weight: 700; letter-spacing: 0.08em; text-anchor: middle }

.profit { color: var(--profit) }
.votes { color: var(--votes) }
.track { fill: currentColor; opacity: 0.14 }
.filled { fill: currentColor; transition: width 0.3s }
.amount { fill: currentColor; font-size: 12px; font-weight: 700; text-anchor: end }
.halfway { stroke: var(--foreground) }

.seal circle { fill: var(--votes) }
.seal path { fill: none; stroke: var(--card); stroke-width: 1.8; stroke-linecap: round; stroke-linejoin: round }

.to-buy rect { fill: var(--buy) }
.to-buy text { fill: var(--card); font-size: 11px; font-weight: 700; text-anchor: middle }
