.overview { display: grid; grid-template-columns: minmax(0, 1fr); align-content: start; gap: 1rem }
.overview > :global(*) { margin-block: 0 }
.pair { display: grid; grid-template-columns: repeat(auto-fit, minmax(min(26rem, 100%), 1fr)); gap: 1rem }

/* A highway's distance sign, on two posts. */
.sign {
  position: relative;
  width: fit-content;
  padding: 1rem 1.5rem;
  border-radius: 14px;
  outline: 2px solid white;
  outline-offset: -6px;
  background: var(--sign-green);
  color: white;
  overflow-wrap: anywhere;
}

.sign::after { content: ""; position: absolute; inset: 100% 30% auto 12%; height: 4rem; border-inline: 5px solid #8f9b97 }
.sign h1 { font-size: 1.05rem; font-weight: 600; letter-spacing: 0 }
.distance { font-size: clamp(1.6rem, 4vw, 2.4rem); font-weight: 700; letter-spacing: -0.02em; line-height: 1.25 }
