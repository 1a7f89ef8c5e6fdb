main { display: grid; grid-template-columns: minmax(0, 1fr); gap: 2rem 3.5rem; max-width: 74rem; margin-inline: auto; padding: 1.25rem 1.25rem 3rem }
h1 { font-size: clamp(2rem, 5vw, 3.5rem); line-height: 1.15 }
hgroup p { max-width: 36rem; margin-top: 1rem; font-size: 1.125rem }
header { justify-content: space-between }
figure { display: grid; gap: 0.75rem; margin: 0 }

@media (min-width: 60rem) {
  main { grid-template-columns: minmax(0, 1fr) 22rem }
  header { grid-column: 1 / -1; margin-bottom: 12vh }
  main > :global(.sign-in) { grid-area: 2 / 2 / span 2; align-self: center }
}
