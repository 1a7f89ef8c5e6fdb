form { border-color: var(--gold) }
.points { display: grid; grid-template-columns: 5rem minmax(0, 1fr); gap: 0.35rem 0.75rem; align-items: end }
.points [type=range] { grid-area: 1 / 2; height: 2rem }
.points output, .points :global(.field-error) { grid-column: 1 / -1 }
