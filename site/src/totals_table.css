.who, .kept { display: inline-flex; gap: 0.6rem; align-items: center }
.kept strong { min-width: 2.5rem }
.who small { display: block; color: var(--muted-foreground) }
.bar { display: none; width: 9rem; height: 0.6rem }
.bar span { flex-basis: 0; background: var(--indigo) }
.bar .thanked { background: var(--gold) }
.bar .rest { background: none }

@media (min-width: 64rem) { .bar { display: flex } }
