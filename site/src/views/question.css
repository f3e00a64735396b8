h2 {
  font: 400 clamp(1.4rem, 2.7vw, 2.15rem) / 1.35 var(--font-heading);
}

select {
  display: inline-block;
  vertical-align: baseline;
  field-sizing: content;
  width: auto;
  max-width: 100%;
  height: auto;
  min-height: 0;
  padding: 0 1.9rem 0 0.3rem;
  border: 0;
  border-bottom: 2px solid var(--foreground);
  border-radius: 0;
  background-color: transparent;
  box-shadow: none;
  font: inherit;
  font-weight: 700;
  line-height: 1.25;
  cursor: pointer;
}

select:hover { background-color: var(--accent) }
select :global(option) { font: 1rem var(--font-sans) }
button { margin-inline-start: 0.5rem; vertical-align: middle }
.finding { margin-top: 0.25rem; color: var(--muted-foreground); font-size: 1.05rem; overflow-wrap: anywhere }
