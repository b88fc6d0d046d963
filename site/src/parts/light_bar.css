.light-bar { display: flex; height: 6px; border-radius: 3px; overflow: hidden }
.light-bar > span { background: var(--day) }
.light-bar > .dark-leg { background: var(--night) }
