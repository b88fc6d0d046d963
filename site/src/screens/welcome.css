.welcome {
  display: grid;
  grid-template-columns: minmax(0, 5fr) minmax(0, 6fr);
  align-items: center;
  gap: clamp(1.5rem, 4vw, 3.5rem);
  max-width: 78rem;
  min-height: 100dvh;
  margin: auto;
  padding: clamp(1rem, 3vw, 2rem);
}

.pitch { display: grid; gap: 1.5rem }
.brand { display: flex; align-items: center; gap: 0.5rem; font-size: 1.2rem; font-weight: 700 }
h1 { font-size: clamp(1.9rem, 3.4vw, 2.6rem); line-height: 1.1 }
ul { display: grid; gap: 0.7rem; margin: 0; padding: 0; font-size: 1rem }
li { display: flex; gap: 0.7rem }
li :global(svg) { flex: none; width: 1.4rem; height: 1.4rem; color: var(--primary-text) }
.sample { height: auto; padding: 0.7rem 1.1rem; border: 2px solid white; background: var(--sign-green); color: white; font-size: 1rem; font-weight: 600 }
.sample :global(svg) { color: inherit }

@media (max-width: 56rem) {
  .welcome { grid-template-columns: minmax(0, 1fr) }
}
