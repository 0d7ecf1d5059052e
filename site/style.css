@import "stet/look";

@palette { color: #e4502e; gray: warm; buttons: ink }

:root {
  --radius: 12px;
  --font-heading: ui-rounded, "Avenir Next", "Trebuchet MS", system-ui, sans-serif;
}

.studio {
  display: grid;
  grid-template: auto minmax(12rem, 1fr) auto / minmax(0, 1fr);
  gap: 0.6rem;
  height: 100dvh;
  padding: 0.6rem 1rem;
  background: light-dark(#e9e2d6, #1c1a19);
}

.masthead { display: flex; align-items: center; gap: 0.25rem }
.masthead h1 { margin: 0 auto 0 0; font-size: 1.3rem; font-weight: 800; letter-spacing: -0.02em }

/* The floor is as large as fits, and keeps its shape, so that the pointer maps onto it exactly. */
.stage { container-type: size; display: grid; place-items: center }
.floor-wide { aspect-ratio: 16 / 9; width: min(100cqw, 100cqh * 16 / 9) }
.floor-tall { aspect-ratio: 9 / 16; width: min(100cqw, 100cqh * 9 / 16) }

.floor {
  border-radius: 14px;
  box-shadow: 0 0 0 1px #8883, 0 12px 32px -14px #3a221288;
  cursor: crosshair;
  touch-action: none;
  user-select: none;
  fill: none;
  stroke-linecap: round;
  stroke-linejoin: round;
}
