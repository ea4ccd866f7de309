figure {
  --paper: #fbf6e9;
  position: absolute;
  inset: auto auto 1.3rem 1.3rem;
  width: min(50vw - 11rem, 36rem, 88vh);
  border-radius: 3px 8px 4px 6px;
  color: #54452f;
  box-shadow:
    0 1px 2px rgb(70 85 120 / 0.2),
    0 10px 30px rgb(70 85 120 / 0.14),
    inset 0 0 40px rgb(190 160 100 / 0.16);

  /* These are the creases where it was folded. */
  background:
    linear-gradient(90deg, transparent 46%, rgb(120 95 50 / 0.07) 50%, transparent 50.2%),
    linear-gradient(transparent 45%, rgb(120 95 50 / 0.06) 50%, transparent 50.2%),
    var(--paper);
}

.sheet {
  display: block;
  width: 100%;
  fill: none;
  stroke-linecap: round;
  stroke-linejoin: round;
}

/* A browser gives a tap to the nearest thing that responds, so without :hover a tap in the sheet's
   corner would go to Pause. */
.sheet:hover { cursor: crosshair }

figcaption {
  padding: 0 0.8rem 0.6rem;
  color: inherit;
  font-size: 0.85rem;
  font-style: italic;
  line-height: 1.3;
  text-align: center;
}

.mountain { stroke: #b9a988; stroke-width: 1.6 }
.verge { stroke: #8d7a58; stroke-width: 9 }
.road { stroke: #f1e6cb; stroke-width: 6 }
.cottage { stroke: #a3916d; stroke-width: 1.4 }
.arrow { stroke: currentColor; stroke-width: 2 }
.wind { stroke: #4a6fa5 }
.bearing { stroke: #55627d; stroke-width: 2.2; transition: opacity 0.6s }
.stale { opacity: 0.3; stroke-dasharray: 8 6 }
.mark { stroke: #8b96ab; stroke-width: 2 }
.mark:last-of-type { stroke: var(--ink); stroke-width: 3.2 }

text {
  fill: currentColor;
  stroke: var(--paper);
  stroke-width: 5;
  paint-order: stroke;
  font-size: 21px;
  text-anchor: middle;
}

tspan { font-size: 18px; font-style: italic; font-weight: 400 }
.place text { font-weight: 600 }
.place-inn { color: var(--scarf) }

/* A theme recolors the paper and the words, but no fill or stroke. Her own pencil stands out in the
   color of its links, and a stale line is told by its dashes alone. */
@media (forced-colors: active) {
  figure { --paper: Canvas; outline: 1px solid }
  .mountain, .verge, .cottage, .wind { stroke: currentColor }
  .road { stroke: var(--paper) }
  .place-inn { color: inherit }
  .place :global(.emblem) { fill: var(--paper); stroke: currentColor }
  .bearing, .mark, .mark:last-of-type { stroke: LinkText }
  .stale { opacity: 1 }
}

@media (hover: none) {
  .by-keys { display: none }
}

@media (orientation: portrait) {
  figure { position: relative; inset: auto; width: min(94vw, 50vh) }
}

@media (orientation: portrait) and (max-height: 700px) {
  figcaption { padding: 0 0.3rem 0.3rem; font-size: 0.72rem; line-height: 1.15 }
}

@media (orientation: landscape) and ((max-height: 480px) or (max-width: 960px)) {
  figure { inset: auto auto 0.5rem 0.8rem; width: min(42vw, 92vh) }
}
