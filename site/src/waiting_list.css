section { --gap: 0.5rem; grid-template-columns: minmax(0, 1fr); align-content: start }

/* Each entry keeps to two lines, so that a full page of them stays short. */
li { padding-block: 0.4rem }
li > div { min-width: 0 }
a, .recipient { overflow: hidden; text-overflow: ellipsis; white-space: nowrap }
a { display: block }
small { display: flex; justify-content: space-between; gap: 0.75rem; white-space: nowrap }

@media (min-width: 64rem) {
  li > div { display: flex; justify-content: space-between; align-items: baseline; gap: 1rem }
  small { flex: none; max-width: 55% }
}

/* The page numbers keep to one row on a phone. */
section :global(nav) { flex-wrap: nowrap }
section :global(nav > *) { flex-shrink: 1; min-width: 0; padding-inline: 0; flex-basis: 2rem }
