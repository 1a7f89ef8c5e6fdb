main > .row { --gap: 1rem }
.portrait { width: 3.5rem; height: 3.5rem; font-size: 1.25rem }

.thanks { display: grid; grid-template-columns: repeat(auto-fill, minmax(min(100%, 21rem), 1fr)); gap: 1rem; padding: 0; list-style: none }
.thanks:empty { display: none }
li { display: flex; flex-direction: column; gap: 0.75rem; margin: 0; border-top: 3px solid var(--gold) }
li.from-head { border-top-color: var(--indigo) }
h2 { font-size: 0.9rem }
.written { flex: 1; font: 1.15rem/1.5 var(--font-heading) }
.button { align-self: start }
