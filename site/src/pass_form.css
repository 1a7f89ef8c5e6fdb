form { grid-template-columns: minmax(0, 1fr); border-color: var(--gold); overflow-wrap: anywhere }
.helper { display: grid; gap: 0.35rem; min-width: 0; margin: 0; padding: 0; border: 0 }
.helper .link { justify-self: start; font-size: 0.85rem }
.points { display: grid; grid-template-columns: minmax(0, 1fr) 5.5rem; gap: 0.35rem 0.75rem; align-items: center }
.points p { margin: 0; line-height: 1.25 }
.points p small { display: block; color: var(--muted-foreground) }
.points :global(.field-error) { grid-column: 1 / -1 }
[type=range], textarea { width: 100% }
