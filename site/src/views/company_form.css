.terms { display: grid; grid-template-columns: repeat(2, minmax(0, 1fr)); gap: 0.3rem 0.75rem; align-items: end }
.kept { grid-column: 1 / -1; margin-bottom: 0.4rem }
