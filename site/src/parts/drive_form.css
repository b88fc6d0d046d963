.drive-form { width: min(48rem, 100vw - 1rem); max-width: none; padding-bottom: 0; scroll-padding-bottom: 5rem }
h2 { margin-bottom: 1rem }
form { display: flex; flex-wrap: wrap; gap: 0.9rem 1.5rem }
form > :not(fieldset), .help { width: 100% }

.preview { display: grid; align-content: center; gap: 0.4rem; min-height: 3.5rem; padding: 0.6rem 0.9rem; border-radius: var(--radius); background: var(--secondary) }

fieldset { display: flex; flex-flow: row wrap; gap: 0.35rem; margin: 0; padding: 0; border: 0 }
legend { margin-bottom: 0.35rem; padding: 0 }
fieldset button { padding-inline: 0.6rem; border-radius: 2rem; font-size: 0.82rem; box-shadow: none }
fieldset button[aria-pressed="true"] { border-color: transparent; background: var(--sign-green); color: white }
fieldset.help button[aria-pressed="true"] { background: var(--sign-yellow); color: var(--sign-ink) }
fieldset button[aria-pressed="true"] :global(svg) { color: inherit }

.people { display: grid; grid-template-columns: 2fr 3fr; align-items: start; gap: 1rem }

/* The buttons and any problem stay in sight while the form scrolls. */
footer { position: sticky; bottom: 0; align-items: center; margin: 0; padding: 0.75rem 0; border-top: 1px solid var(--border); background: var(--popover) }
footer p { flex-basis: 100%; text-align: end; font-weight: 500 }

@media (max-width: 36rem) {
  .people { grid-template-columns: minmax(0, 1fr) }
  .times > :first-child { grid-column: 1 / -1 }
}
