ol:empty { display: none }
li { align-items: start; flex-wrap: nowrap }
.note { display: grid; gap: 0.25rem; min-width: 0 }
.row { --gap: 0.4rem }
