.emblem {
  fill: #fffdf7;
  stroke: currentColor;
  stroke-width: 2;
  stroke-linecap: round;
  stroke-linejoin: round;
}

.emblem-fiddle { fill: #ffdf9e; stroke: var(--scarf) }
