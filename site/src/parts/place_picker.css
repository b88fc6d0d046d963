.place { display: grid; grid-template-columns: minmax(0, 1fr) auto; align-items: end; gap: 0.5rem }
.place button { margin-bottom: 6px }
.place small { grid-column: 1 / -1 }
