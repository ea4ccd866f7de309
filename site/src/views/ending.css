/* It always leaves a fifth of the window for the valley and her marks. */
.summary {
  position: absolute;
  inset: auto 1rem 1rem;
  display: flex;
  flex-wrap: wrap;
  gap: 0.8rem 2.2rem;
  align-items: center;
  justify-content: center;
  width: fit-content;
  max-height: calc(79% - 1rem);
  margin-inline: auto;
  padding: 1rem 1.6rem;
  overflow-y: auto;
  border-radius: 1rem;
  background: white;
  box-shadow: 0 8px 30px rgb(70 85 140 / 0.22);
  animation: appear 1.5s;
}

h1 { font-size: 1.6rem; font-weight: 400; outline: none }
dl { display: flex; flex-wrap: wrap; gap: 0.5rem 1.4rem; justify-content: center }
dl div { display: block; text-align: center }
dt { color: var(--faint-ink); font-size: 0.82rem; font-style: italic; font-weight: 400 }
dd { font-size: 1.25rem }
.row { justify-content: center }

/* Each has a row to itself, and doesn't make the summary any wider. */
p, details { flex: 100%; contain: inline-size }
p { font-size: 0.92rem; line-height: 1.2; text-align: center; text-wrap: balance }
details { margin: 0; padding: 0; border: none }
details::details-content { transition: none }
summary { width: fit-content; margin: 0 auto; padding: 0; font-weight: 400; cursor: pointer }

ol {
  width: fit-content;
  max-height: 22vh;
  margin: 0.3rem auto 0;
  padding-inline: 2.2em 0.5em;
  overflow-y: auto;
  font-size: 0.92rem;
  line-height: 1.3;
}

li { margin: 0 }

/* The warning takes its room from the list. */
p + details ol { max-height: max(22vh - 3lh, 2.5lh) }

@media (orientation: portrait) {
  h1, dl { width: 100%; text-align: center }
}

@media (max-width: 480px) and (max-height: 700px) {
  .summary:has(p, details) { gap: 0.3rem; padding: 0.5rem 0.8rem }
}

@media (max-width: 480px) and (max-height: 560px) {
  h1, dd { font-size: 1.1rem }
}

@media (max-height: 480px) {
  .summary { bottom: 0.4rem; gap: 0.2rem 1rem; padding: 0.4rem 0.8rem }
  h1, dd, summary { font-size: 0.95rem }
  dl { column-gap: 0.7rem }
  dt { font-size: 0.7rem }
}

@media (forced-colors: active) {
  .summary { outline: 1px solid }
}
