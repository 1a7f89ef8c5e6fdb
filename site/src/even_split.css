.even-split { display: grid; grid-template-columns: minmax(0, 1fr) auto; gap: 0.35rem 0.75rem; align-items: end }
input { width: 100% }
small { grid-column: 1 / -1 }
