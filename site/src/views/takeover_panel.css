.offer {
  display: flex;
  align-items: center;
  justify-content: space-between;
  gap: 0.75rem;
  margin-top: 0.4rem;
  padding: 0.5rem 0.5rem 0.5rem 0.75rem;
  border-radius: 8px;
  background: color-mix(in oklab, var(--buy) 10%, transparent);
  font-size: 0.85rem;
  line-height: 1.3;
}

.offer button { flex: none; border-color: var(--buy); background: var(--buy); color: var(--card) }
