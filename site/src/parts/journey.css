.journey {
  position: relative;
  overflow: hidden;
  border-radius: 16px;
  background: linear-gradient(100deg, #a5dcf5, #d3ecf0 32%, #ffd999 54%, #ee8f7c 68%, #54509f 84%, #1c2052);
}

.sun { position: absolute; bottom: 6.2rem; left: 55%; width: 4.5rem; aspect-ratio: 1; border-radius: 50%; background: #fff6d4; box-shadow: 0 0 3rem 1rem #ffedb0 }
.stars { position: absolute; top: 0.5rem; right: 0.5rem; width: min(15rem, 30%); fill: #fff8dc }
.hills { position: absolute; bottom: 3rem; width: 100%; height: 6rem }
.sky { position: relative; min-height: 11rem; padding: 1.5rem clamp(1rem, 3vw, 2rem) 4rem }

.road {
  position: relative;
  height: 3rem;
  padding-inline: 2.75rem;
  border-top: 3px solid #c9c6ba;
  background: repeating-linear-gradient(90deg, #fff8 0 1.5rem, transparent 0 3rem) center / 100% 2px no-repeat, #34373e;
}

.course { position: relative; height: 100% }
.traveled { position: relative; height: 100% }
.traveled::before { content: ""; position: absolute; inset: auto 0 0 -2.75rem; height: 5px; background: var(--sign-yellow) }
.car { position: absolute; right: -2.5rem; bottom: 0.5rem; width: 5rem; max-width: none }

.milepost {
  position: absolute;
  bottom: calc(100% + 1.1rem);
  translate: -50%;
  padding: 0.05rem 0.45rem;
  border-radius: 4px;
  background: white;
  color: var(--sign-ink);
  font-size: 0.75rem;
  font-weight: 700;
}

.milepost::after { content: ""; position: absolute; top: 100%; left: calc(50% - 1px); width: 2px; height: 1rem; background: #d8dad6 }
.milepost.passed { background: var(--sign-yellow) }

@media (max-width: 24rem) {
  .milepost { padding-inline: 0.2rem; font-size: 0.7rem }
}

@media (prefers-reduced-motion: no-preference) {
  .traveled { transition: width 1s ease-in-out }
}
