/* The storm rolls in from the side that the words are on. */
.title {
  display: flex;
  overflow-y: auto;
  padding: 1.5rem clamp(1.25rem, 6vw, 7rem);
  background: linear-gradient(
    97deg,
    var(--fog) 16rem,
    rgb(245 247 250 / 0.96) 28rem,
    rgb(245 247 250 / 0.85) 34rem,
    rgb(245 247 250 / 0.4) 42rem,
    rgb(245 247 250 / 0.1) 49rem,
    transparent 56rem
  );
}

.words { display: grid; gap: 1.3rem; max-width: 26rem; margin-block: auto }

h1 {
  font-size: clamp(2.6rem, min(6vw, 10vh), 4.6rem);
  font-weight: 400;
  line-height: 0.98;
  letter-spacing: -0.02em;
}

h1 small { font-size: 0.55em; font-style: italic; color: var(--faint-ink); letter-spacing: 0 }
h1 small::after { content: ""; display: block }

.lead { font-size: 1.12rem; line-height: 1.45 }
.primary { padding: 0.7rem 2.2rem; font-size: 1.15rem; height: auto }
.row { --gap: 1.2rem }

.advice {
  display: inline-flex;
  gap: 0.45rem;
  align-items: center;
  color: var(--faint-ink);
  font-style: italic;
}

.lessons { display: grid; grid-template-columns: repeat(3, 1fr); gap: 0.45rem }

.lessons p {
  grid-column: 1 / -1;
  align-items: start;
  min-height: 2lh;
  font-size: 0.92rem;
  line-height: 1.2;
}

.lessons svg { flex: none; width: 2.2rem; height: 2.2rem }

.lessons small {
  display: block;
  font-size: 0.9em;
  color: var(--faint-ink);
  font-style: italic;
  white-space: nowrap;
}

.lessons button {
  display: flex;
  gap: 0.35rem;
  align-items: center;
  justify-content: start;
  padding: 0.5rem 0.7rem;
  border: 1px solid #d3dbea;
  border-radius: var(--radius);
  background: rgb(255 255 255 / 0.85);
  line-height: 1.15;
  text-align: start;
  cursor: pointer;
}

.lessons button:hover { border-color: var(--faint-ink) }
.lessons button[aria-pressed="true"] { border-color: var(--scarf); color: var(--scarf) }

@media (orientation: portrait) {
  .title {
    padding-top: 27vh;
    background:
      linear-gradient(transparent 20vh, rgb(245 247 250 / 0.94) 34vh, var(--fog) 50vh) local;
  }

  .words { margin: auto; gap: 1rem }
}

@media (max-width: 480px), (max-height: 560px) {
  .lead { font-size: 1rem }
  .lessons button { gap: 0.15rem; padding: 0.4rem 0.25rem; font-size: 0.88rem }
  .lessons svg { width: 1.7rem; height: 1.7rem }
}

@media (orientation: landscape) and (max-height: 560px) {
  .title { padding-block: 0.7rem }
  .words { gap: 0.45rem; max-width: 28rem }
  h1 { font-size: 2.1rem }
  h1 small::after { content: none }
  .lessons p { min-height: 0 }
  .primary { padding-block: 0.3rem }
}
