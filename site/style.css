@import "stet/look";

@palette { color: #27509b; gray: warm; buttons: ink }

/* Indigo always means profit, vermilion means votes, and green means shares to buy. */
:root {
  --profit: light-dark(#27509b, #8fb2f5);
  --votes: light-dark(#b8361e, #ff9277);
  --buy: light-dark(#1b6e53, #6fd1ab);
  --paper: light-dark(#f7f4ed, #171512);
  --font-heading: "Iowan Old Style", Charter, "Palatino Linotype", "Liberation Serif", "Yu Mincho", serif;
  --radius: 10px;
}

[data-lens="profit"] { --tone: var(--profit) }
[data-lens="votes"] { --tone: var(--votes) }
[data-lens="takeover"] { --tone: var(--buy) }

html, body { background: var(--paper); font-variant-numeric: tabular-nums }

.desk { max-width: 86rem; margin-inline: auto; padding: 0 clamp(0.75rem, 3vw, 2rem) 3rem }
.desk > main { display: grid; grid-template-columns: minmax(0, 1fr); gap: 1rem; padding: 0.9rem 0 0 }

/* The diagram fills the first screen, and goes past it only if it would be too small to read. */
.stage {
  --stage-height: clamp(28rem, max(100dvh - 19rem, var(--drawing-height) * 0.85 + 6rem), 54rem);
  display: grid;
  grid-template-columns: repeat(3, minmax(0, 1fr));
  gap: 0.75rem;
  align-items: start;
}

.stage > :first-child { grid-column: span 2 }

@media (width < 62rem) {
  .stage { grid-template-columns: minmax(0, 1fr) }
  .stage > :first-child { grid-column: auto }
}

/* The three panels share these. */
.panel { margin: 0; padding: 1rem 1.1rem; border: 1px solid var(--border); border-radius: var(--radius); background: var(--card); font-size: 0.9rem; overflow-wrap: anywhere }
.panel h3 { margin: 1.2rem 0 0.3rem; font: 700 1.1rem var(--font-heading) }
.panel h3:first-child { margin-top: 0 }
.panel p { margin: 0.4rem 0 }
.hint { color: var(--muted-foreground); font-size: 0.8rem }

.ledger { margin: 0; padding: 0; list-style: none }
.ledger li { display: flex; align-items: center; gap: 0.6rem; margin: 0; padding: 0.3rem 0; line-height: 1.35 }
.ledger li + li { border-top: 1px solid var(--border) }
.ledger li.total { border-top-color: var(--foreground); font-weight: 700 }
.ledger span { flex: 1 }
.ledger small { display: block; color: var(--muted-foreground); font-size: 0.78rem }
.ledger b { color: var(--tone); white-space: nowrap }

@media screen and (width >= 62rem) {
  .panel { height: var(--stage-height); overflow-y: auto }
}

.welcome { padding: 3.5rem 1rem 1rem; text-align: center }
.welcome h2 { font: 400 2rem var(--font-heading) }
.welcome p { max-width: 34rem; margin: 0.5rem auto 1.25rem; color: var(--muted-foreground) }

.register { display: grid; grid-template-columns: minmax(0, 1fr); gap: 0.6rem; margin-top: 1rem }
.register > header { min-height: 2rem; display: flex; align-items: center; justify-content: space-between; gap: 1rem }
.register h2 { margin: 0; font: 700 1.4rem var(--font-heading) }

.register .sheet { margin: 0; padding: 0.25rem 1.1rem; border: 1px solid var(--border); border-radius: var(--radius); background: var(--card) }
.register tr { --row-background: var(--card) }
.register thead th { background: var(--card) }
.register tbody tr:last-child > * { border-bottom: 0 }

dialog h2 { font: 700 1.35rem var(--font-heading); overflow-wrap: anywhere }
dialog .remove { margin-inline-end: auto }
