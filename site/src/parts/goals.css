.goals { display: grid; grid-template-columns: repeat(4, 1fr); gap: 1rem; margin: 0 }
.goal { --color: var(--success-mark); gap: 0.35rem; padding: 1rem clamp(0.8rem, 2vw, 1.25rem) }
.goal-day { --color: var(--day) }
.goal-night { --color: var(--night) }
.goal-bad_weather { --color: var(--wet) }
dt { display: flex; align-items: center; gap: 0.45rem; font-weight: 500 }
dt::before { content: ""; width: 0.6rem; height: 0.6rem; border-radius: 50%; background: var(--color) }
dd { margin: 0 }
.earned { font-size: clamp(1.2rem, 2.4vw, 1.6rem); font-weight: 700; letter-spacing: -0.02em }
.meter { height: 8px; overflow: hidden; border-radius: 4px; background: var(--accent) }
.meter span { display: block; height: 100%; background: var(--color) }
.left { font-size: 0.82rem }

@media (max-width: 48rem) {
  .goals { grid-template-columns: 1fr 1fr; gap: 0.6rem }
}
