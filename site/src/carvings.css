.carving {
  stroke: var(--soot);
  stroke-width: 2.6;
  stroke-linecap: round;
  stroke-linejoin: round;
}

.legs { fill: none; stroke: #7b3a1e; stroke-width: 5.5 }
.etched { fill: none; stroke-width: 1.8; opacity: 0.7 }
.eye { fill: var(--soot); stroke: none }
.chalk { fill: var(--chalk) }
.ochre { fill: #cf8f3e }
.yellow { fill: var(--gold) }
.red { fill: var(--red) }
.green { fill: var(--green) }
.blue { fill: var(--blue) }

.figure {
  transform-origin: 0 -36px;
  transition: transform 0.18s, filter 0.18s;
}

:global(.singing) .figure {
  filter: brightness(1.15) drop-shadow(0 0 12px #fff6d6);
  transition-duration: 0.04s;

  @media (prefers-reduced-motion: no-preference) { transform: rotate(6deg) scale(1.08) }
}
