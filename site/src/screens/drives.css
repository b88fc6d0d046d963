.credit strong { display: block }
.actions { display: flex; gap: 0.25rem }
.actions button { flex: none; width: 2.25rem }
