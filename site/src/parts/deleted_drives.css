.choices { display: flex; gap: 0.5rem }
:global(main.flow) section.deleted { margin-top: 1rem }
