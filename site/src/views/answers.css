.answers {
  display: grid;
  grid-template-columns: repeat(3, minmax(0, 1fr));
  gap: 0.75rem;
  overflow: visible;
  border: 0;
  box-shadow: none;
}

.answers :global([role="tab"]) {
  display: block;
  height: auto;
  margin: 0;
  padding: 0;
  border: 0;
  border-radius: var(--radius);
  box-shadow: none;
  text-align: start;
  white-space: normal;
}

.answer {
  --figure-size: 2.2rem;
  container-type: inline-size;
  display: grid;
  align-content: start;
  height: 100%;
  padding: 0.75rem 1.1rem;
  border: 1px solid var(--border);
  border-radius: var(--radius);
  font-weight: 400;
  transition: background-color 0.15s, border-color 0.15s;
}

.answer:hover { border-color: var(--tone) }

:global([aria-selected="true"]) .answer {
  border-color: var(--tone);
  background: var(--card);
  box-shadow: inset 0 -4px 0 var(--tone);
}

.title { color: var(--foreground); font-size: 0.85rem; font-weight: 600 }
.line { display: flex; flex-wrap: wrap; align-items: baseline; column-gap: 0.75rem }

/* A long cost shrinks to fit its line. */
.figure {
  color: var(--tone);
  font: 700 min(var(--figure-size), 170cqi / var(--length))/1.2 var(--font-heading);
  overflow-wrap: anywhere;
}

.aside, .note { color: var(--muted-foreground); font-size: 0.875rem; overflow-wrap: anywhere }

.seal {
  align-self: center;
  padding: 0 0.45rem;
  border: 2px solid var(--votes);
  border-radius: 4px;
  color: var(--votes);
  font-weight: 700;
  letter-spacing: 0.08em;
  text-transform: uppercase;
  rotate: -4deg;
}

@media (width < 46rem) {
  .answers { grid-template-columns: minmax(0, 1fr); gap: 0.5rem }
  .answer { --figure-size: 1.6rem; padding: 0.5rem 0.9rem }
}
