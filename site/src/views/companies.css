.profit { color: var(--profit) }
.votes { color: var(--votes) }

/* Twelve columns have to fit a desk's window, so the names and headings wrap and the scale shrinks. */
@media (width >= 46rem) {
  .companies :global(table) { font-size: 0.8125rem }
  .companies :global(:is(th, td)) { padding: 0.25rem 0.3rem }
  .companies :global(thead :is(th, button, span)) { height: auto; white-space: normal }
  .companies :global(thead :is(button, span)) { text-align: inherit }
  .companies :global(td.wrap) { min-width: 0 }
  .company-name { display: block; min-width: 7rem; overflow-wrap: anywhere }
  .grip { margin-inline: 0 }
}

.gap { display: block; width: 100%; min-width: 3rem; max-width: 176px }
.scale { stroke: light-dark(#c9c2b5, #544e46) }
.span { stroke: var(--muted-foreground); stroke-width: 3 }
circle.profit { fill: currentColor }
circle.votes { fill: var(--card); stroke: currentColor; stroke-width: 2 }

.grip[data-grip="controlled"] { background: var(--votes); color: var(--card) }
.grip[data-grip="parent"] { background: var(--foreground); color: var(--card) }

.sum { margin: 0; overflow-wrap: anywhere; color: var(--muted-foreground) }
.sum b { color: var(--profit) }
