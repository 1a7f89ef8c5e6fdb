section { --gap: 0.5rem }
li { flex-wrap: nowrap; overflow-wrap: anywhere }
.amount { font: 700 2.5rem/1.1 var(--font-heading); color: var(--indigo) }
.earlier { margin: 0; font-size: 0.875rem }
.earlier a { white-space: nowrap }
.behind { border-color: var(--gold); background: var(--gold-wash) }
.behind .number { font-size: 1.1rem; font-weight: 700; color: var(--gold-text) }
