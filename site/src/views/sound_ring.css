.switch { color: var(--faint-ink); font-weight: 400 }

.ring {
  position: absolute;
  top: 6%;
  left: 50%;
  width: min(54vh, 60vw);
  translate: -50%;
  overflow: visible;
  pointer-events: none;
  fill: none;
  stroke-linecap: round;
  stroke-linejoin: round;
  color: var(--faint-ink);
}

.horizon { stroke: #b7c4da; stroke-width: 1.5; stroke-dasharray: 0.1 7 }
.gaze { fill: rgb(150 170 205 / 0.1) }
.head { fill: white; stroke: currentColor; stroke-width: 1.7 }
.muffs { stroke: var(--scarf); stroke-width: 7 }
.windward { stroke: #4a6fa5; stroke-width: 1.7 }
.stroke { fill: white; stroke: currentColor }
.struck { fill: var(--scarf); stroke: var(--scarf) }
.ripple { stroke: var(--scarf); stroke-width: 1.5; opacity: 0; animation: spread 1.3s ease-out }

@keyframes spread {
  from { scale: 0.3; opacity: 0.8 }
}

@media (orientation: portrait) {
  .ring { top: auto; bottom: 7rem; width: min(80vw, 100dvh - min(70vw, 37vh) - 14.5rem) }
}

@media (orientation: landscape) and ((max-height: 480px) or (max-width: 960px)) {
  .ring { top: 14%; left: 72.5% }
}
