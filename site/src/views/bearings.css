.report { color: var(--ink) }

.landmarks { grid-area: landmarks; display: flex; gap: 0.35rem; justify-content: center }

button {
  position: relative;
  display: grid;
  place-items: center;
  place-content: center;
  width: 3.8rem;
  height: 3.4rem;
  border: 1px solid #d9cdb0;
  border-radius: 0.7rem;
  background: #fbf6e9;
  color: #54452f;
  font-size: 0.8rem;
  line-height: 1.1;
  cursor: pointer;
  pointer-events: auto;
  touch-action: none;
}

button:active { border-color: var(--scarf); color: var(--scarf) }
svg { width: 1.8rem; height: 1.8rem }
small { position: absolute; inset: 0.2rem auto auto 0.35rem; font-size: 0.7rem }

@media (hover: none) {
  small { display: none }
}

/* Where there's no room for a row under the ring, they stand on either side of it. */
@media (orientation: portrait), (max-height: 480px) {
  .beside-ring {
    grid-area: ring;
    display: grid;
    grid-template-columns: auto auto;
    gap: 0.2rem;
    place-content: end space-between;
  }

  .beside-ring button { width: 3.2rem }
}

@media (max-height: 600px) {
  button { height: 2.5rem; font-size: 0.72rem }
  svg { width: 1.3rem; height: 1.3rem }
}
