.diagram {
  display: grid;
  grid-template-rows: auto minmax(0, 1fr) auto;
  height: var(--stage-height);
  margin: 0;
  overflow: hidden;
  border: 1px solid var(--border);
  border-radius: var(--radius);
  background: var(--card);
}

.key { display: flex; align-items: center; gap: 0.3rem; color: var(--votes) }
.drawing { width: 100%; height: 100% }

.tools { display: flex; flex-wrap: wrap; align-items: center; padding: 0.4rem 0.4rem 0 }
.extent { display: flex; align-items: center; gap: 0.9rem; margin-inline-start: auto; padding: 0.2rem 0.6rem; white-space: nowrap }
.extent, .extent label { margin-block: 0; font-size: 0.85rem }
.left-out { color: var(--muted-foreground) }

figcaption {
  display: flex;
  flex-wrap: wrap;
  justify-content: space-between;
  column-gap: 1rem;
  margin: 0;
  padding: 0.45rem 1rem;
  border-top: 1px solid var(--border);
  color: var(--muted-foreground);
  font-size: 0.8rem;
}

.arrow { color: light-dark(#b5aea1, #625c53); transition: color 0.2s }
.arrow.lit { color: var(--tone) }
.arrow.closed { color: var(--destructive) }
.closed .line { stroke-dasharray: 7 4 }
.line, .flow { pointer-events: none }
.line { fill: none; stroke: currentColor }
.head { fill: currentColor }

.stake { cursor: pointer; outline: none }
.stake:hover rect, .stake:focus-visible rect { stroke: var(--foreground); stroke-width: 2 }
.stake rect { fill: var(--card); stroke: currentColor }
.stake text { fill: var(--muted-foreground); font-size: 12px; font-weight: 600; text-anchor: middle }
.lit .stake text, .closed .stake text { fill: currentColor }

/* Profit travels up to the owners, and votes travel down from them. The dots soon fade, so that a
   page that's left open does no work. */
.flow { --travel: -180; opacity: 0; fill: none; stroke: currentColor; stroke-width: 6; stroke-linecap: round; stroke-dasharray: 0 36 }
[data-lens="profit"] .flow { --travel: 180 }

@media (prefers-reduced-motion: no-preference) {
  .flow { animation: flow 8s linear }
}

@keyframes flow {
  from, 85% { opacity: 1 }
  to { stroke-dashoffset: var(--travel) }
}

/* A finger in the frame pans the drawing, so leave some of a phone's screen for scrolling. */
@media (width < 46rem), (height < 30rem) {
  .diagram { grid-template-rows: auto clamp(14rem, var(--drawing-height) + 5rem, 65svh) auto; height: auto }
}
