.masthead {
  display: flex;
  align-items: center;
  gap: 0.25rem;
  min-height: 3.25rem;
  border-bottom: 1px solid var(--border);
}

h1 { display: flex; align-items: center; gap: 0.6rem; margin: 0 auto 0 0; font-size: 1.15rem }
img { width: 1.6rem }

.example { padding-block: 0.2rem }
.example small { display: block; color: var(--muted-foreground) }

@media (width < 30rem) {
  .masthead { gap: 0 }
  h1 { gap: 0.4rem; font-size: 0.85rem; line-height: 1.05 }
}
