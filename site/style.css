@import "stet/look";

@palette { color: #0b6b4a; gray: warm }

/* The colors are a roadside's: green for guidance, yellow for warning, and the sky for the time. */
:root {
  --radius: 10px;
  --paper: light-dark(#f6f4ee, #141615);
  --sign-green: #0b6b4a;
  --sign-yellow: #ffcb2e;
  --sign-ink: #231d06;
  --day: #e8950c;
  --night: light-dark(#4348b0, #8c92f5);
  --day-sky: light-dark(#fff5d9, #40392a);
  --night-sky: light-dark(#d9dbf3, #1d2044);
  --wet: light-dark(#1f8bb5, #55b8de);
}

body { background: var(--paper) }
h1, h2, h3, p, hr { margin-block: 0 }
hgroup > p { margin-top: 0.25rem }
h1, h2 { letter-spacing: -0.015em }
main.flow { max-width: 76rem }
main.flow.narrow { max-width: 44rem }
.brand img { width: 1.75rem; height: 1.75rem }

/* Toasts keep away from the main buttons, and let clicks through to whatever they cover. */
.toasts, .toast { pointer-events: none }
.toast button { pointer-events: auto }

@media (min-width: 48rem) {
  .toasts { --toasts-inset: auto auto 1rem 1rem }
}

.panel, main.flow section.panel {
  display: grid;
  grid-template-columns: minmax(0, 1fr);
  align-content: start;
  gap: 1rem;
  margin: 0;
  padding: clamp(1rem, 3vw, 1.5rem);
  border: 1px solid var(--border);
  border-radius: 16px;
  background: var(--card);
}

.panel :is(th, td) { background-color: var(--card) }
.panel > header { display: flex; flex-wrap: wrap; gap: 0.5rem 1rem; align-items: center; justify-content: space-between }

.field-row {
  display: grid;
  grid-template-columns: repeat(auto-fit, minmax(8rem, 1fr));
  align-items: start;
  gap: 1rem;
}

.tags { display: flex; flex-wrap: wrap; gap: 0.3rem; margin: 0; padding: 0 }

.tag {
  position: relative;
  display: inline-flex;
  align-items: center;
  gap: 0.3rem;
  padding: 0.1rem 0.55rem;
  border-radius: 1rem;
  background: var(--secondary);
  font-size: 0.8rem;
  white-space: nowrap;
}

.tag svg { width: 1.05em; height: 1.05em }
.tag.helped { background: var(--sign-yellow); color: var(--sign-ink) }

.banner {
  display: flex;
  flex-wrap: wrap;
  align-items: center;
  justify-content: center;
  gap: 0.25rem 0.75rem;
  padding: 0.4rem 1rem;
  background: var(--sign-yellow);
  color: var(--sign-ink);
}

@media print {
  body { background: white }
  .banner, .toasts, .shell > header { display: none }
}
