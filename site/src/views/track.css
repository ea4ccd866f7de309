/* No theme recolors the painted snow, so what's drawn over it keeps its own dark inks. */
svg {
  forced-color-adjust: none;
  color: var(--ink);

  /* The label sizes in picture/shots.stet leave room for the largest of these. */
  font-size: clamp(11px, 1.9vmin, 17px);
  animation: appear 0.6s;
}

text {
  fill: currentColor;
  stroke: rgb(255 255 255 / 0.9);
  stroke-width: 4;
  stroke-linejoin: round;
  paint-order: stroke;
  text-anchor: middle;
}

.track {
  fill: none;
  stroke-linecap: round;
  stroke-linejoin: round;
  stroke-dasharray: 1;
  animation: retrace 4s ease-in-out;
}

.halo { stroke: rgb(255 255 255 / 0.8); stroke-width: 0.45em }
.line { stroke: var(--scarf); stroke-width: 0.2em }

.name { font-style: italic }
.start, .name-inn { color: var(--scarf); font-weight: 700 }
.start circle { fill: white; stroke: var(--scarf); stroke-width: 2.5 }

/* It's hollow and larger than the dots, since it can be on top of either. */
.new-start { color: #17643c; font-size: 0.85em; font-weight: 700 }
.new-start path { fill: none; stroke: currentColor; stroke-width: 2.5; stroke-linejoin: round }

.finish {
  fill: var(--scarf);
  stroke: white;
  stroke-width: 2;
  animation: appear 0.4s 3.8s backwards;
}

.tie, .scored-mark {
  fill: currentColor;
  stroke: currentColor;
  stroke-linecap: round;
  font-size: 0.85em;
  animation: appear 0.8s 4s backwards;
}

.tie polyline { stroke-width: 1.3; stroke-dasharray: 1 4 }
.scored-mark path { stroke-width: 2 }

.scored-bearing { color: #2f5fa8; fill: currentColor; font-size: 0.85em; animation: appear 0.8s backwards }
.scored-bearing polyline { stroke: currentColor; stroke-width: 1.5; stroke-linecap: round }

@keyframes retrace {
  from { stroke-dashoffset: 1 }
}
