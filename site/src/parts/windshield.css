.windshield { position: relative; height: 10rem; overflow: hidden; border-radius: 12px }
.windshield > svg { display: block; width: 100%; height: 100% }
.sky { fill: #b8e2f5 }
.orb { fill: #fff6d4 }
.ground { fill: #86b974 }
.asphalt { fill: #4a4e57 }
.paint { fill: none; stroke: #f2efe4; stroke-width: 2 }
.drop { stroke: white; opacity: 0.75 }
.beams { fill: none }
.snowy .ground { fill: #eef3f7 }
.at-night .sky { fill: #1c2052 }
.at-night .land { filter: brightness(0.5) saturate(0.7) }
.at-night .beams { fill: #fff3b833 }

.post { position: absolute; right: calc(22% - 3px); bottom: 0; width: 6px; height: 4.5rem; background: #aab0b3 }

.diamond {
  position: absolute;
  right: 22%;
  bottom: 3.9rem;
  display: grid;
  place-items: center;
  width: 4.5rem;
  height: 4.5rem;
  translate: 50%;
  rotate: 45deg;
  border-radius: 9px;
  outline: 2px solid var(--sign-ink);
  outline-offset: -6px;
  background: var(--sign-yellow);
  color: var(--sign-ink);
  box-shadow: 2px 2px 8px #0005;
}

.diamond :global(svg) { width: 2.4rem; height: 2.4rem; rotate: -45deg }
