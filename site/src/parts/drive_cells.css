.when { display: grid; gap: 0.15rem; width: 9rem; padding-block: 0.4rem; text-align: start }
.tags { padding-block: 0.4rem }
.tags small { flex-basis: 100%; overflow-wrap: anywhere }
