section { --gap: 0.5rem; grid-template-columns: minmax(0, 1fr); align-content: start }

/* Each entry keeps to one line, so that a full page of them stays short. */
li { flex-wrap: nowrap; min-height: 0; padding-block: 0.5rem }
li > * { overflow: hidden; text-overflow: ellipsis; white-space: nowrap }
a { flex: 1 }
small { flex: none; color: var(--muted-foreground) }
.recipient { max-width: 30% }
