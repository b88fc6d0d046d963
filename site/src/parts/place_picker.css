.place { display: grid; grid-template-columns: minmax(0, 1fr) auto; align-items: end; gap: 0.5rem }
.place small { grid-column: 1 / -1 }
