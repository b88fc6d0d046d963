.when { display: grid; gap: 0.15rem; width: 9rem; padding-block: 0.4rem; text-align: start }
.tags { padding-block: 0.4rem }
.tags small { flex-basis: 100%; overflow-wrap: anywhere }
.credit strong { display: block }
.actions { display: flex; gap: 0.25rem }
.actions button { flex: none; width: 2.25rem }
.choices { display: flex; gap: 0.5rem }
main.flow section.deleted { margin-top: 1rem }
