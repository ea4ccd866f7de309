.switch { color: var(--faint-ink); font-weight: 400 }

.ring {
  position: absolute;
  top: 0;
  left: 50%;
  width: min(54vh, 60vw);
  max-height: 100%;
  translate: -50%;
  overflow: visible;
  pointer-events: none;
  fill: none;
  stroke-linecap: round;
  stroke-linejoin: round;
  color: var(--faint-ink);
}

.horizon { stroke: #b7c4da; stroke-width: 1.5; stroke-dasharray: 0.1 7 }
.gaze { fill: rgb(150 170 205 / 0.1) }
.head { fill: white; stroke: currentColor; stroke-width: 1.7 }
.muffs { stroke: var(--scarf); stroke-width: 7 }
.windward { stroke: #4a6fa5; stroke-width: 1.7 }
.stroke { fill: white; stroke: currentColor }
.struck { fill: var(--scarf); stroke: var(--scarf) }
.ripple { stroke: var(--scarf); stroke-width: 1.5; opacity: 0; animation: spread 1.3s ease-out }

@keyframes spread {
  from { scale: 0.3; opacity: 0.8 }
}

/* The landmarks' buttons are on either side of it. */
@media (orientation: portrait), (max-height: 480px) {
  .ring { width: calc(100% - 6rem); height: 100% }
}
