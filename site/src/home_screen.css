.parts { display: grid; grid-template-columns: minmax(0, 1fr); gap: 1.25rem; align-items: start }
.columns { gap: 1.25rem }
.parts > div { grid-template-columns: minmax(0, 1fr) }

@media screen and (min-width: 64rem) {
  .parts { grid-template-columns: minmax(0, 1fr) 18rem }
}
