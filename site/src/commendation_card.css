article > * { margin: 0 }
h2 { font: 700 1.35rem/1.3 var(--font-heading) }
h2 a { color: inherit; text-decoration: none }
h2 a:hover { text-decoration: underline }
.byline { font-size: 0.875rem }
.citation { display: -webkit-box; -webkit-box-orient: vertical; -webkit-line-clamp: 2; overflow: hidden; overflow-wrap: anywhere }
.row { max-width: none }
.row:empty { display: none }
.date, .more a { white-space: nowrap }
