@import "stet/look";

@palette { color: #b23a2a; gray: cool }

:root {
  --font-sans: "Iowan Old Style", "Palatino Linotype", Palatino, Georgia, "Liberation Serif", serif;
  --font-heading: var(--font-sans);
  --font-size: 17px;
  --radius: 10px;
  --fog: #f5f7fa;
  --ink: #26334d;
  --faint-ink: #5a6984;
  --scarf: #b23a2a;
  color-scheme: light;
}

body { background: var(--fog) }

main {
  position: fixed;
  inset: 0;
  overflow: hidden;
  outline: none;
  color: var(--ink);
}

:where(h1, h2, p, ul, dl, dd, figure) { margin: 0 }

.layer {
  position: absolute;
  inset: 0;
  width: 100%;
  height: 100%;
}

@keyframes appear {
  from { opacity: 0 }
}
