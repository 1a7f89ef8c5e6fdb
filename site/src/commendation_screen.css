.parts { display: grid; grid-template-columns: minmax(0, 1fr); gap: 1.25rem; align-items: start }
aside { grid-template-columns: minmax(0, 1fr) }

@media screen and (min-width: 64rem) {
  .parts { grid-template-columns: minmax(0, 1fr) 20rem; grid-template-rows: auto auto 1fr }
  aside { grid-area: 1 / 2 / span 3 }
}

/* The zoom buttons get a strip of their own, so that they don't cover a card. */
.parts :global(.diagram) { margin-bottom: 3rem }

.bar { display: flex; gap: 2px; height: 0.75rem; border-radius: 1rem; overflow: hidden }
.bar span { flex-basis: 0; background: var(--indigo) }
.bar .helper { background: var(--gold) }
.total { font-weight: 700 }
