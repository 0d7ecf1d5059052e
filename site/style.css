@import "stet/look";

@palette { color: #e4502e; gray: warm; buttons: ink }

:root {
  --radius: 12px;
  --font-heading: ui-rounded, "Avenir Next", "Trebuchet MS", system-ui, sans-serif;
}

.studio {
  display: grid;
  grid-template: auto minmax(12rem, 1fr) auto / minmax(0, 1fr);
  gap: 0.6rem;
  height: 100dvh;
  padding: 0.6rem 1rem;
  background: light-dark(#e9e2d6, #1c1a19);
}

.masthead { display: flex; align-items: center; gap: 0.25rem }
.masthead hgroup { display: flex; flex: 1; align-items: baseline; gap: 0 0.75rem; min-width: 0; margin: 0 }
.masthead hgroup > * { white-space: nowrap }
.masthead hgroup p { margin: 0; overflow: hidden; text-overflow: ellipsis; color: var(--muted-foreground) }
.masthead h1 { margin: 0; font-size: 1.3rem; font-weight: 800; letter-spacing: -0.02em }
.sample { flex: none; width: 60px; height: 24px; border-radius: 6px; box-shadow: 0 0 0 1px #8884; fill: none; stroke-width: 5.5; stroke-linecap: round }

/* The floor is as large as fits, and keeps its shape, so that the pointer maps onto it exactly. */
.stage { position: relative; container-type: size; display: grid; place-items: center }
.floor-wide { aspect-ratio: 16 / 9; width: min(100cqw, 100cqh * 16 / 9) }
.floor-tall { aspect-ratio: 9 / 16; width: min(100cqw, 100cqh * 9 / 16) }

.floor {
  border-radius: 14px;
  box-shadow: 0 0 0 1px #8883, 0 12px 32px -14px #3a221288;
  cursor: crosshair;
  touch-action: none;
  user-select: none;
  fill: none;
  stroke-linecap: round;
  stroke-linejoin: round;
}

/* Browsers outline a focused SVG even after a click. */
.floor:focus:not(:focus-visible) { outline: none }

/* It lies over the floor, since taking room would resize that in the middle of a stroke. */
.unkept { position: absolute; top: 0.5rem; max-width: calc(100% - 1rem); margin: 0; padding: 0.4rem 0.9rem; border-radius: 14px; background: #9c2b12; color: #fff; font-size: 0.9rem; text-align: center; pointer-events: none }

.stripe.doomed { opacity: 0.3 }
.pin-ring { fill: currentColor; fill-opacity: 0.08; stroke: currentColor; stroke-width: 14; stroke-dasharray: 1 44 }
.cursor { stroke: currentColor; stroke-width: 26 }
.guide { stroke: currentColor; stroke-width: 18; stroke-dasharray: 30 50 }
.brush { stroke: currentColor; stroke-width: 24; transition: stroke-width 0.15s, stroke-opacity 0.15s }
.brush.stuck { stroke-width: 420; stroke-opacity: 0.3; paint-order: stroke }

.dock { display: flex; flex-wrap: wrap; justify-content: center; gap: 0.4rem 0.6rem }
.tray { display: flex; align-items: center; gap: 2px; padding: 4px; border-radius: 99px; background: var(--card); box-shadow: 0 0 0 1px #8883 }
.tool { border-radius: 99px }
.tool[aria-pressed="true"] { background: var(--foreground); color: var(--background) }
.choice { width: 36px; height: 36px; min-height: 0; padding: 4px; border-radius: 50%; background: none; color: inherit }
.choice:hover { background: #8883 }
.choice[aria-pressed="true"] { box-shadow: inset 0 0 0 2px currentColor }
.choice svg { display: block; width: 100%; height: 100%; fill: none; stroke-linecap: round }

/* Its height is fixed, or a longer message would resize the floor in the middle of a stroke. */
.hint { flex-basis: 100%; height: 1lh; margin: 0; text-align: center; font-size: 0.9rem; color: var(--muted-foreground) }
.hint.news { color: var(--foreground); font-weight: 600 }

/* The heading stays put while the pictures scroll. */
.shelf[open] { display: flex; flex-direction: column; gap: 0.75rem; width: min(62rem, 100vw - 1rem); max-width: none; overflow: hidden }
.shelf > * { margin: 0 }
.shelf header { display: flex; align-items: center; gap: 0.25rem }
.shelf h2 { margin: 0 auto 0 0; font-weight: 800; letter-spacing: -0.02em }
.shelf ul { display: grid; grid-template-columns: repeat(auto-fill, minmax(min(12.5rem, 45%), 1fr)); gap: 0.75rem; margin: -6px; padding: 6px; overflow-y: auto; list-style: none; outline: none }
.shelved { position: relative; display: flex; flex-direction: column; min-width: 0; margin: 0; padding: 6px; border-radius: 16px; background: var(--card); box-shadow: 0 0 0 1px #8884 }
.shelved[aria-current="true"] { box-shadow: 0 0 0 2px #e4502e }
.cover { display: flex; flex: 1; flex-direction: column; align-items: stretch; justify-content: start; gap: 0.4rem; padding: 0; border-radius: 10px; background: none; text-align: start }
.cover .name { padding-inline: 6px; font-weight: 600; line-height: 1.25; white-space: normal; overflow-wrap: anywhere }
.likeness { flex: none; width: 100%; height: auto; aspect-ratio: 16 / 10; border-radius: 10px; box-shadow: 0 0 0 1px #8883; fill: none; stroke-linecap: round; stroke-linejoin: round }
button.cover:hover .likeness { box-shadow: 0 0 0 2px var(--foreground) }
.damaged { display: grid; place-content: center; justify-items: center; gap: 0.25rem; background: var(--muted); color: var(--muted-foreground); font-size: 0.8rem }
.commands { display: flex; align-items: center; justify-content: end; color: var(--muted-foreground) }
.shelved > .badge { position: absolute; inset: 12px auto auto 12px; background: var(--foreground); color: var(--background); pointer-events: none }
dialog.confirm, .shelf .alert { overflow-wrap: anywhere }

@media (max-width: 58rem) {
  .masthead hgroup { flex-direction: column; align-items: stretch; font-size: 0.85rem; line-height: 1.3 }
  .masthead h1 { font-size: 0.95rem; line-height: 1.1 }
}

@media (max-width: 48rem) {
  .studio { padding-inline: 0.5rem }
  .masthead { gap: 0 }
  .shelf[open] { padding: 0.75rem }
  .hint { height: 2lh; font-size: 0.8rem }
}

/* The title and the picture's name get a row above the buttons. */
@media (max-width: 37rem) {
  .masthead { flex-wrap: wrap; justify-content: space-between; row-gap: 0.2rem }
  .masthead hgroup { flex: 100%; flex-direction: row; align-items: baseline; justify-content: space-between; padding-inline: 0.4rem }
}
