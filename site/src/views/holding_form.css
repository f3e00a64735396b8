.pair { display: grid; grid-template-columns: repeat(2, minmax(0, 1fr)); gap: 0.75rem }
input[type="range"] { width: 100% }

/* This keeps its height as its words change, so that the slider doesn't move under the pointer. */
.room { min-height: 2lh }

.preview { padding: 0.6rem 0.9rem; border-radius: var(--radius); background: var(--paper) }
.preview small { color: var(--muted-foreground) }
.preview p { margin: 0.15rem 0 0 }
.preview span { display: inline-block; width: 3.5rem; color: var(--muted-foreground) }
.profit b { color: var(--profit) }
.votes b { color: var(--votes) }
