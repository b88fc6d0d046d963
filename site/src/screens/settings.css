.settings { display: grid; grid-template-columns: minmax(0, 1fr); align-content: start; gap: 1rem }
.settings > :global(*) { margin-block: 0 }
