@import "stet/look";

@palette { color: #27509b; gray: warm; buttons: ink }

/* Indigo always means profit, vermilion means votes, and green means shares to buy. */
:root {
  --profit: light-dark(#27509b, #8fb2f5);
  --votes: light-dark(#b8361e, #ff9277);
  --buy: light-dark(#1b6e53, #6fd1ab);
  --paper: light-dark(#f7f4ed, #171512);
  --font-heading: "Iowan Old Style", Charter, "Palatino Linotype", "Liberation Serif", "Yu Mincho", serif;
  --radius: 10px;
}

body { background: var(--paper); font-variant-numeric: tabular-nums }

.desk { max-width: 86rem; margin-inline: auto; padding: 0 clamp(0.75rem, 3vw, 2rem) 3rem }
.desk > main { display: grid; grid-template-columns: minmax(0, 1fr); gap: 1rem; padding: 0.9rem 0 0 }

.masthead {
  display: flex;
  align-items: center;
  gap: 0.25rem;
  min-height: 3.25rem;
  border-bottom: 1px solid var(--border);
}

.masthead h1 { display: flex; align-items: center; gap: 0.6rem; margin: 0 auto 0 0; font-size: 1.15rem }
.masthead img { width: 1.6rem }

.stage { display: grid; grid-template-columns: repeat(3, minmax(0, 1fr)); gap: 0.75rem; align-items: start }
.stage > :first-child { grid-column: span 2 }

@media (width < 62rem) {
  .stage { grid-template-columns: minmax(0, 1fr) }
  .stage > :first-child { grid-column: auto }
}
