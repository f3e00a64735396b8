h2 {
  font-size: clamp(1.35rem, 2.5vw, 2rem);
  font-weight: 400;
  line-height: 1.5;
}

select {
  display: inline-block;
  field-sizing: content;
  width: auto;
  max-width: 100%;
  height: auto;
  min-height: 0;
  padding: 0 1.9rem 0 0.3rem;
  border: 0;
  border-bottom: 2px solid var(--foreground);
  border-radius: 0;
  background-color: transparent;
  box-shadow: none;
  font: inherit;
  font-weight: 700;
  line-height: 1.25;
  cursor: pointer;
}

select:hover { background-color: var(--accent) }
option { font: 1rem var(--font-sans) }
button { margin-inline-start: 0.5rem; vertical-align: middle }
.finding { margin-top: 0.25rem; color: var(--muted-foreground); font-size: 1.05rem }
