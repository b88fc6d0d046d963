/* Only the list scrolls, so the totals and the buttons stay in sight. */
.merge { width: min(44rem, 100vw - 1rem); max-width: none; max-height: calc(100dvh - 1rem); padding: 0; overflow: hidden; overflow-wrap: anywhere }
.merge[open] { display: flex; flex-direction: column; gap: 0 }
h2 { margin: 0; padding: 1rem 1rem 0.25rem }
h4 { margin: 0; font-size: 1em }

.effects { display: grid; grid-template-columns: minmax(0, 1fr); gap: 1.25rem; margin: 0; padding: 0.75rem 1rem 1rem; overflow-y: auto; outline-offset: -2px }
section > p, section > .row, .change { margin-top: 0.6rem }

.change, .version { display: flex; flex-direction: column; align-items: stretch; gap: 0.25rem; padding: 0.6rem 0.75rem; border: 1px solid var(--border); border-radius: var(--radius); font-weight: 400 }
dl { display: grid; gap: 0.25rem; margin: 0 }
dl:empty { display: none }
dl > div, .fact { display: grid; grid-template-columns: 5.25rem minmax(0, 1fr); align-items: start; justify-items: start; gap: 0.5rem }
dt, del { color: var(--muted-foreground); font-weight: 400 }
dt, dd { margin: 0; font-size: 1em }
ins, mark { padding-inline: 0.2rem; border-radius: 4px; background: var(--sign-yellow); color: var(--sign-ink); font-weight: 600; text-decoration: none; box-decoration-break: clone }

.question { display: grid; grid-template-columns: repeat(auto-fit, minmax(min(17rem, 100%), 1fr)); align-items: stretch; gap: 0.5rem; min-width: 0; margin: 1rem 0 0; padding: 0; border: 0 }
legend { margin-bottom: 0.4rem; padding: 0; font-weight: 600 }
.version { cursor: pointer }
.version:has(:checked) { border-color: var(--primary); outline: 1px solid var(--primary) }
.side { display: flex; align-items: center; gap: 0.5rem; font-weight: 600 }

footer { display: flex; flex: none; flex-flow: row wrap; align-items: center; justify-content: end; gap: 0.5rem; margin: 0; padding: 0.75rem 1rem; border-top: 1px solid var(--border) }
.outcome { flex: 1 1 18rem }
.outcome strong { white-space: nowrap }
