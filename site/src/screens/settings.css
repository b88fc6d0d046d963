.settings { display: grid; grid-template-columns: minmax(0, 1fr); align-content: start; gap: 1rem }
.settings > :global(*) { margin-block: 0 }

/* The look gives a form a narrower column than a section. */
main.settings > :global(form.panel) { max-width: none }
