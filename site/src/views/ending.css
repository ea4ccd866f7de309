.summary {
  position: absolute;
  inset: auto 1rem 1rem;
  display: flex;
  flex-wrap: wrap;
  gap: 0.8rem 2.2rem;
  align-items: center;
  justify-content: center;
  width: fit-content;
  margin-inline: auto;
  padding: 1rem 1.6rem;
  border-radius: 1rem;
  background: white;
  box-shadow: 0 8px 30px rgb(70 85 140 / 0.22);
  animation: appear 1.5s;
}

h1 { font-size: 1.6rem; font-weight: 400; outline: none }
dl { display: flex; flex-wrap: wrap; gap: 0.5rem 1.4rem; justify-content: center }
dl div { display: block; text-align: center }
dt { color: var(--faint-ink); font-size: 0.82rem; font-style: italic; font-weight: 400 }
dd { font-size: 1.25rem }

@media (orientation: portrait) {
  h1, dl { width: 100%; text-align: center }
}

@media (max-height: 480px) {
  .summary { bottom: 0.4rem; gap: 0.2rem 1rem; padding: 0.4rem 0.8rem }
  h1, dd { font-size: 0.95rem }
  dl { column-gap: 0.7rem }
  dt { font-size: 0.7rem }
}
