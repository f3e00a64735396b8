.chain { cursor: default }
.chain:hover, .chain:focus-visible { background: color-mix(in oklab, var(--profit) 9%, transparent) }

.equations { margin: 0; padding: 0; list-style: none; font-family: var(--font-heading) }
.equations li { padding: 0.2rem 0 0.2rem 1rem; text-indent: -1rem; overflow-wrap: anywhere }
.equations span { display: inline-block; text-indent: 0 }
.equations b { color: var(--profit) }
