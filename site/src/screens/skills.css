.square { display: grid; place-items: center; width: 100%; min-width: 2.4rem; height: 2.1rem; border-radius: 7px }
.managed { background: var(--sign-green); color: white }
.needs_help { background: var(--sign-yellow); color: var(--sign-ink) }
.unmet { border: 1px dashed var(--input); background: var(--paper) }
.square :global(svg) { color: inherit }
button.square:hover { outline: 2px solid var(--ring); cursor: pointer }

.legend { display: flex; flex-wrap: wrap; gap: 0.5rem 1.75rem; padding: 0 }
.legend li { display: flex; align-items: center; gap: 0.45rem; margin: 0 }
.legend .square { width: 1.6rem; min-width: 0; height: 1.6rem }
.legend strong { font-size: 1.25rem }

.skill { display: flex; align-items: center; gap: 0.5rem; padding-inline-end: 0.5rem; font-weight: 500 }
.matrix :global(td), .matrix :global(th) { height: auto; padding: 3px; border: 0; box-shadow: none }
.matrix :global(td:not(:first-child)) { position: relative }
.matrix :global(th:not(:first-child)) { width: 10%; text-align: center; white-space: normal }
.matrix :global(th:first-child) { width: 16% }

/* With its headings on their sides, a whole grid fits across a phone. */
@media (max-width: 44rem) {
  .matrix { font-size: 0.78rem }
  .matrix .square { min-width: 1.4rem }
  .matrix :global(td), .matrix :global(th) { padding: 2px }
  .matrix :global(th:not(:first-child)) { text-align: end; white-space: nowrap; writing-mode: vertical-rl }
  .skill { padding: 0; font-size: 0.78rem; line-height: 1.15; white-space: normal }
  .skill :global(svg) { display: none }
}
