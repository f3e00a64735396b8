.ours { --fill: var(--votes) }
.theirs { --fill: light-dark(#8b8478, #8f887c) }
.outside { --fill: light-dark(#e2ddd2, #3d3933) }

.ballot { position: relative; display: flex; height: 1.25rem; margin: 0.9rem 0 0.7rem }
.ballot span { background: var(--fill); box-shadow: inset -1px 0 var(--card); transition: width 0.3s }

/* This is the halfway line. */
.ballot::after { content: ""; position: absolute; inset: -0.35rem auto -0.35rem calc(50% - 1px); width: 2px; background: var(--foreground) }

.swatch { flex: none; width: 0.7rem; height: 0.7rem; border-radius: 2px; background: var(--fill) }
.voters b:not(.ours) { color: var(--muted-foreground) }
