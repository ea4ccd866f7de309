.walk {
  user-select: none;
  -webkit-user-select: none;
  background:
    radial-gradient(ellipse at 50% 42%, rgb(255 255 255 / 0.3) 30%, rgb(205 216 234 / 0.3) 130%);
  animation: appear 1.2s;
}

.gaze { cursor: ew-resize; touch-action: none }

header {
  position: absolute;
  inset: 0.7rem 0.7rem auto 1.3rem;
  display: flex;
  gap: 0.2rem;
  align-items: center;
  color: var(--faint-ink);
}

h1 {
  margin-inline-end: auto;
  font-size: 1.05rem;
  font-weight: 400;
  font-style: italic;
  white-space: nowrap;
}

/* The ring has whatever height the rest leaves, so nothing here can cover anything else. */
footer {
  position: absolute;
  inset: 6% calc(50% - 9.5rem) 1rem;
  display: grid;
  grid-template: "ring" minmax(0, 1fr) "words" "landmarks" "pads" "keys" / 100%;
  pointer-events: none;
  color: var(--faint-ink);
  text-align: center;
}

.earshot { grid-area: ring; position: relative }

/* It has room for the longest report, so that the ring doesn't jump when one comes. */
.words {
  grid-area: words;
  display: grid;
  align-content: end;
  min-height: 3lh;
  margin-bottom: 0.5rem;
  line-height: 1.25;
  text-wrap: balance;
}

.feeling { font-style: italic }
.keys { grid-area: keys; margin-top: 0.7rem; font-size: 0.85rem }

.pads {
  grid-area: pads;
  display: flex;
  gap: 0.6rem;
  justify-self: center;
  margin-top: 0.4rem;
  pointer-events: auto;
}

.pad {
  display: grid;
  gap: 0.25rem;
  place-items: center;
  place-content: center;
  width: 5rem;
  height: 3.9rem;
  border: 1px solid #cfd8e8;
  border-radius: 1rem;
  background: rgb(255 255 255 / 0.7);
  font-size: 0.8rem;
  touch-action: none;
}

.pad :global(svg) { width: 1.25rem; height: 1.25rem }
.pad.held { border-color: var(--scarf); color: var(--scarf) }

@media (hover: none) {
  .by-keys { display: none }
}

@media (hover: none), (max-width: 600px), (max-height: 480px) {
  .keys { display: none }
}

@media (max-height: 720px), (max-width: 600px) {
  .words { margin-block: 0.2rem; font-size: 0.88rem; line-height: 1.15 }
}

@media (max-height: 600px) {
  .pad { gap: 0; height: 2.7rem; line-height: 1.1 }
}

@media (orientation: portrait) {
  .walk { display: flex; flex-direction: column; align-items: center; padding: 0.5rem 0.4rem }
  header { position: relative; inset: auto; align-self: stretch; margin: 0 0 0.4rem 0.6rem }
  footer { position: relative; inset: auto; flex: 1; min-height: 0; width: min(100%, 34rem) }
}

@media (orientation: portrait) and (max-width: 360px) {
  header { font-size: 0.85rem }
}

@media (orientation: landscape) and ((max-height: 480px) or (max-width: 960px)) {
  footer { inset: 2.7rem 0.5rem 0.5rem calc(42vw + 1.2rem); max-width: 28rem; margin-inline: auto }
}
