.masthead {
  display: flex;
  align-items: center;
  gap: 0.25rem;
  min-height: 3.25rem;
  border-bottom: 1px solid var(--border);
}

h1 { display: flex; align-items: center; gap: 0.6rem; margin: 0 auto 0 0; font-size: 1.15rem }
img { width: 1.6rem }

.example { padding-block: 0.2rem }
.example small { display: block; color: var(--muted-foreground) }

@media (width < 36rem) {
  .masthead { flex-wrap: wrap; justify-content: space-between; gap: 0; padding-top: 0.6rem }
  h1 { width: 100% }
}
