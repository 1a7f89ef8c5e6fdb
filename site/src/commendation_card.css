h2 { font-size: 1.3rem }
h2 a { color: inherit; text-decoration: none }
h2 a:hover { text-decoration: underline }
.byline { font-size: 0.875rem }
.citation { display: -webkit-box; -webkit-box-orient: vertical; -webkit-line-clamp: 2; overflow: hidden; overflow-wrap: anywhere }
