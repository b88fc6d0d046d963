section.panel.sun-chart { grid-template-rows: auto 1fr auto; align-content: stretch }
.plot { display: grid; grid-template: minmax(16rem, 1fr) auto / auto 1fr; gap: 0.4rem 0.5rem }
.hours, .dates { display: flex; justify-content: space-between; color: var(--muted-foreground); font-size: 0.72rem; line-height: 1 }
.hours { flex-direction: column; margin-block: -0.5em; text-align: end }
.dates { grid-column: 2 }

.field { position: relative }
svg { position: absolute; inset: 0; width: 100%; height: 100%; border-radius: 8px; background: var(--night-sky) }
path { vector-effect: non-scaling-stroke }
.daylight { fill: var(--day-sky) }
.rules { stroke: #8885; stroke-dasharray: 3 4 }
.bar { stroke: var(--day); stroke-width: 7px }
.bar.at-night { stroke: var(--night) }
.bar:hover { stroke-width: 11px }

.key { display: flex; justify-content: center; gap: 1.25rem; font-size: 0.8rem }
.key span::before { content: ""; display: inline-block; width: 7px; height: 0.8em; margin-inline-end: 0.4rem; background: var(--day) }
.key .at-night::before { background: var(--night) }
