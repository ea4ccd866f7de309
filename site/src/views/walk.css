.walk {
  user-select: none;
  -webkit-user-select: none;
  background:
    radial-gradient(ellipse at 50% 42%, rgb(255 255 255 / 0.3) 30%, rgb(205 216 234 / 0.3) 130%);
  animation: appear 1.2s;
}

.gaze { cursor: ew-resize; touch-action: none }

header {
  position: absolute;
  inset: 0.7rem 0.7rem auto 1.3rem;
  display: flex;
  gap: 0.2rem;
  align-items: center;
  color: var(--faint-ink);
}

h1 {
  margin-inline-end: auto;
  font-size: 1.05rem;
  font-weight: 400;
  font-style: italic;
  white-space: nowrap;
}

footer {
  position: absolute;
  inset: auto 0 1rem;
  display: grid;
  gap: 0.7rem;
  justify-items: center;
  pointer-events: none;
  color: var(--faint-ink);
}

.feeling { font-size: 1.1rem; font-style: italic }
.keys { font-size: 0.85rem }
.pads { display: flex; gap: 0.6rem; pointer-events: auto }

.pad {
  display: grid;
  gap: 0.25rem;
  place-items: center;
  place-content: center;
  width: 5rem;
  height: 3.9rem;
  border: 1px solid #cfd8e8;
  border-radius: 1rem;
  background: rgb(255 255 255 / 0.7);
  font-size: 0.8rem;
  touch-action: none;
}

.pad :global(svg) { width: 1.25rem; height: 1.25rem }
.pad.held { border-color: var(--scarf); color: var(--scarf) }

@media (hover: none), (max-width: 600px), (max-height: 480px) {
  .keys { display: none }
}

@media (orientation: landscape) and ((max-height: 480px) or (max-width: 960px)) {
  footer { left: 45vw; bottom: 0.5rem; gap: 0.3rem }
}
