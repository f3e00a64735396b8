.offer {
  display: flex;
  flex-wrap: wrap;
  align-items: center;
  justify-content: space-between;
  gap: 0.3rem 0.75rem;
  margin-top: 0.4rem;
  padding: 0.5rem 0.5rem 0.5rem 0.75rem;
  border-radius: 8px;
  background: color-mix(in oklab, var(--buy) 10%, transparent);
  font-size: 0.85rem;
  line-height: 1.3;
}

.offer button { flex: none; border-color: var(--buy); background: var(--buy); color: var(--card) }

.effects { flex: 1 1 10rem }
.bill, .cost { display: flex; flex: 0 0 100%; flex-wrap: wrap; justify-content: space-between; column-gap: 0.75rem }
.bill { font-size: 0.95rem; font-weight: 700 }
.bill strong { color: var(--buy) }
.cost { color: var(--muted-foreground); font-size: 0.8rem }
.cost > :last-child { margin-inline-start: auto; color: var(--foreground) }

.plan li { flex-wrap: wrap; row-gap: 0.1rem }
.count { text-align: end }
.lots { font-weight: 400 }
.also { color: var(--buy); font-weight: 600 }

.missing { font-size: 0.85rem }
.missing:first-child { margin-top: 0 }
.missing button { white-space: normal; text-align: start }
