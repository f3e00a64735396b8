.method { padding-inline: 1.1rem 0 }
dl { display: block; margin: 0; font-size: 0.9rem }
dt { color: var(--tone, var(--foreground)); font-weight: 700 }
dd { margin: 0.1rem 0 0.9rem; color: var(--muted-foreground) }

@media (width < 62rem) {
  .method { padding: 0 }
}
