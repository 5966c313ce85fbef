@import "stet/look";

@palette { color: #e9b35a; gray: cool }

:root { --font-heading: "Iowan Old Style", "Palatino Linotype", Palatino, Georgia, serif; }
html, body, .studio { background: #10161f; }

/* The picture is as wide as it can be while the tools under it stay in the window. */
.studio {
  --panel: #19222e;
  --chosen: #e9b35a;
  --picture-width: max(40rem, (100dvh - 11.5rem) * 1.6);
  display: grid;
  grid-template-columns: minmax(0, var(--picture-width)) 15rem;
  gap: 0 1rem;
  justify-content: center;
  padding: 0 1rem 0.5rem;
}

.studio > header {
  grid-column: 1 / -1;
  display: flex;
  align-items: center;
  justify-content: end;
  gap: 0.4rem;
  min-height: 3.75rem;
}

/* Undo and Redo must never move, so the button after them always has room for its longer label. */
.studio > header button { flex: none; }
.start-over span::after { content: "Show the sample"; display: block; height: 0; visibility: hidden; }

h1 { margin: 0 auto 0 0; font-size: 1.5rem; font-style: italic; font-weight: 500; color: #f6e7cb; }
main { min-width: 0; }

.stage {
  position: relative;
  overflow: hidden;
  border-radius: 10px;
  box-shadow: 0 10px 40px #0008;
  user-select: none;
}
.stage canvas { display: block; width: 100%; aspect-ratio: 8 / 5; }
.surface { position: absolute; inset: 0; width: 100%; height: 100%; touch-action: none; cursor: crosshair; }
.using-move { cursor: grab; }
.using-move:active { cursor: grabbing; }
.surface * { pointer-events: none; }
.selection-box { fill: none; stroke: #fffa; stroke-width: 1.5; stroke-dasharray: 3 6; stroke-linecap: round; }
.using-eraser { cursor: cell; }
.using-waterline { cursor: ns-resize; }
.waterline, .knots { color: #fff; filter: drop-shadow(0 1px 1px #000a); }
.waterline line { stroke: currentColor; stroke-width: 2; stroke-dasharray: 8 6; }
:is(.waterline, .knots).by-hand { color: #ffc861; }
.waterline.by-hand line { stroke-dasharray: none; stroke-width: 3; }
:is(.waterline, .knots).faint { opacity: 0.55; }

/* A knot is a line of no length, whose round end is as large on a phone as on any other screen. */
.knots line { stroke: currentColor; stroke-width: 13px; stroke-linecap: round; vector-effect: non-scaling-stroke; }
.knots.faint line { stroke-width: 7px; }

.hint {
  position: relative;
  display: flex;
  align-items: center;
  justify-content: center;
  gap: 0.6rem;
  min-height: 2.6rem;
  margin: 0;
  text-align: center;
  color: var(--muted-foreground);
}
.hint p { margin: 0; }
.hint button { flex: none; }

.toolbar {
  grid-area: 3 / 1 / auto / -1;
  display: flex;
  flex-wrap: wrap;
  align-items: center;
  justify-content: space-evenly;
  gap: 0.4rem 0.75rem;
  padding: 0.4rem;
  background: var(--panel);
  border-radius: 10px;
}
.tools, .paints, .nibs { display: flex; align-items: center; gap: 2px; }
.tools button, .nibs button { display: grid; place-items: center; border-radius: 8px; }
.tools button { gap: 2px; min-width: 3.3rem; padding: 0.45rem 0.3rem 0.3rem; font-size: 0.75rem; }
.tools svg { width: 1.3rem; height: 1.3rem; }
.nibs button { width: 2rem; height: 2.4rem; }
.nibs span { aspect-ratio: 1; background: currentColor; border-radius: 50%; }
:is(.tools, .nibs) button:hover { background: #ffffff14; }
:is(.tools, .nibs) button[aria-pressed="true"] { color: #1d1608; background: var(--chosen); }

.paints { gap: 6px; }
.paints button { width: 1.5rem; height: 1.5rem; border-radius: 50%; box-shadow: inset 0 0 0 1px #ffffff40; }
.paints button[aria-pressed="true"] { box-shadow: 0 0 0 2px var(--panel), 0 0 0 4px #fff; }

/* The field for any other color shows the one that's in use, in a ring of all of them. */
.paints input {
  width: 1.8rem;
  height: 1.8rem;
  min-height: 0;
  padding: 4px;
  background: conic-gradient(#e55, #eb4, #5b6, #4ad, #96d, #e55);
  border: 0;
  border-radius: 50%;
}
.paints input::-webkit-color-swatch-wrapper { padding: 0; }
.paints input::-webkit-color-swatch { border: 0; border-radius: 50%; }
.paints input::-moz-color-swatch { border: 0; border-radius: 50%; }

/* The side is as tall as the picture, and the list scrolls within that. */
aside { grid-area: 2 / 2; padding-bottom: 0.6rem; display: flex; flex-direction: column; gap: 0.6rem; height: 0; min-height: 100%; }
aside section { padding: 0.7rem; background: var(--panel); border-radius: 10px; }
aside h2 { display: flex; justify-content: space-between; align-items: baseline; margin: 0 0 0.5rem; font-size: 1.05rem; }
aside h2 small { font: 0.75rem var(--font-sans); color: var(--muted-foreground); }
aside label { display: flex; flex: 1; align-items: center; gap: 0.6rem; min-width: 0; font-size: 0.8rem; }
aside input { flex: 1; min-width: 0; }

.weather .segmented { display: flex; width: 100%; }
.weather .segmented button { flex: 1; padding-inline: 0.3rem; }
.weather .controls { padding: 0.5rem 0 0 0.2rem; }

.objects { display: flex; flex: 1; flex-direction: column; min-height: 0; }
.objects ul { margin: 0 -0.3rem; padding: 0; overflow-y: auto; list-style: none; scrollbar-width: thin; }
.objects li { margin: 0; border-radius: 8px; }
.objects li:hover { background: #ffffff0d; }
.objects li.selected { background: #ffffff14; box-shadow: inset 0 0 0 1px var(--chosen); }
.objects li > button { display: flex; justify-content: start; align-items: center; gap: 0.6rem; width: 100%; padding: 0.3rem; text-align: start; }
.objects li > button svg { flex: none; width: 3rem; height: 2.4rem; padding: 2px; background: #9fb1c4; border-radius: 5px; }
.objects li > button path { fill: none; stroke: currentColor; stroke-linecap: round; stroke-linejoin: round; }
.objects li > button path.filled { fill: currentColor; }
.objects b { display: block; font-weight: 500; }
.objects small { color: var(--muted-foreground); }
.objects em { font-style: normal; color: var(--chosen); }
.controls { display: flex; align-items: center; gap: 0.3rem; padding: 0 0.3rem 0.3rem 0.5rem; }
.shaping button { flex: 1; padding-inline: 0.3rem; }

/* On a narrow screen the side goes under the tools, and the page scrolls. */
@media (max-width: 56rem) {
  .studio { grid-template-columns: minmax(0, 1fr); gap: 0.5rem; padding-inline: 0.5rem; }
  .studio > header { gap: 0.2rem; min-height: 3rem; padding-top: 0.4rem; }

  /* When the title wraps, it neither pushes Undo and Redo down nor scrolls the page. */
  h1 { font-size: 1.15rem; overflow-anchor: none; }
  .studio > header button { align-self: start; margin-top: 0.3rem; }

  /* A shorter list would move them too, if it took away the scroll bar or scrolled the page back. */
  body { min-height: calc(100vh + 4rem); }

  aside { grid-area: auto; height: auto; min-height: 0; }
  .hint { min-height: 3.2rem; font-size: 0.85rem; }
  .tools { display: grid; grid-template-columns: repeat(auto-fit, minmax(4.5rem, 1fr)); width: 100%; }
  .paints { flex-wrap: wrap; justify-content: center; padding-block: 0.3rem; }
}

/* A phone on its side fits the whole picture in the window. */
@media (max-width: 56rem) and (orientation: landscape) {
  .stage { max-width: calc((100dvh - 1rem) * 1.6); margin-inline: auto; }
}
