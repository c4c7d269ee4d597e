@import "stet/look";

@palette { color: #232f55; gray: warm }

:root {
  --ink: #232f55;
  --paper: #fbf7ea;
  --desk: #27403c;
  --yellow: #ffe58a;
  --red: #c2362b;
  --font-sans: "Iowan Old Style", "Palatino Linotype", Georgia, serif;
  --font-heading: var(--font-sans);
  --font-size: 15px;
}

body {
  background: radial-gradient(ellipse at 50% 30%, #38594f, var(--desk) 75%) fixed var(--desk);
}

/* The sheet is as large as it can be while the bars above and below it stay in the window. They
   may be wider than it, to keep to one line, and if they still have to wrap, it gives them room. */
main {
  --sheet-width: min(100vw - 16px, (100dvh - 160px) * 16 / 9);
  display: flex;
  flex-direction: column;
  justify-content: center;
  gap: 10px;
  width: min(100vw - 16px, max(var(--sheet-width), 930px));
  height: 100dvh;
  margin: 0 auto;
  padding-block: 6px;
  background: none;
  color: var(--paper);
}

.stage {
  position: relative;
  align-self: center;
  height: calc(var(--sheet-width) * 9 / 16);
  min-height: 0;
  aspect-ratio: 16 / 9;
  container-type: size;
  border-radius: 3px 3px 12px 12px;
  background: var(--paper);
  box-shadow: 0 2px 0 #d9d2bb, 0 4px 0 #f1ebd8, 0 6px 0 #8c3b2e, 0 14px 28px #0007;
}

.stage canvas {
  position: absolute;
  inset: 0;
  width: 100%;
  height: 100%;
  border-radius: inherit;
}

#scene { cursor: crosshair; touch-action: none; outline: none; transition: box-shadow 0.25s; }
#scene:focus-visible { box-shadow: 0 0 0 2px #ffe58a99; }
#scene.aiming { box-shadow: inset 0 0 70px #3f6fb54d; }

main > header, main > footer {
  display: flex;
  align-items: center;
  justify-content: space-between;
  gap: 8px 16px;
}

main > footer { margin-top: 8px; }
h1 { min-width: 0; color: var(--paper); font-size: 28px; }

/* The toolbar is tight, since any wider it would wrap the tags and shrink the sheet. */
.tools { display: flex; flex: none; gap: 4px; }
.tools button:not(.icon) { padding-inline: 8px; }
.tools button { border: none; background: #ffffff21; color: var(--paper); box-shadow: none; font-size: 14px; }
.tools button:hover { background: #ffffff40; }
.skip { display: flex; flex: auto; }

/* A disabled button would keep a press from the page, and still take the focus from the sheet. */
button:disabled { pointer-events: none; }
main > :is(header, footer) :focus-visible { outline: 2px solid var(--yellow); outline-offset: 2px; }

.caption {
  position: absolute;
  bottom: 3%;
  left: 50%;
  padding: 6px 16px 2px;
  background: var(--yellow);
  color: var(--ink);
  font-size: clamp(13px, 1.7vw, 22px);
  translate: -50% 0;
  rotate: -1deg;
  pointer-events: none;
}

dialog { background: var(--paper); color: var(--ink); }

/* The briefing is written on the paper too, so this copy only shows where that's too small to read. */
.briefing { position: absolute; width: 1px; height: 1px; overflow: hidden; clip-path: inset(50%); }
.briefing small { display: none; color: inherit; opacity: 0.75; }

@media (max-width: 760px) and (orientation: portrait) {
  main { justify-content: start; gap: 14px; padding-block: 12px; }
  main > header, main > footer { flex-direction: column; }

  /* The result goes below the sheet, in the briefing's place. */
  .stage:has(.verdict) { margin-bottom: 150px; }

  .stage:not(:has(.verdict)) + .briefing {
    position: static;
    flex: none;
    width: auto;
    height: auto;
    clip-path: none;
    text-align: center;
  }

  @media (pointer: coarse) {
    .briefing small { display: block; }
  }
}

/* On a small phone, the title gives way before the sheet does. */
@media (max-height: 660px) and (orientation: portrait) {
  main { gap: 8px; padding-block: 6px; }
  h1 { position: absolute; clip-path: inset(50%); }
  .briefing { font-size: 13px; line-height: 1.25; }
}

/* A phone on its side has no height to spare, so the bars go beside the sheet. */
@media (max-height: 520px) and (orientation: landscape) {
  main {
    display: grid;
    grid-template-columns: 34px minmax(0, calc((100dvh - 16px) * 16 / 9)) 124px;
    align-items: center;
    justify-content: center;
    width: calc(100vw - 12px);
  }

  h1 { position: absolute; clip-path: inset(50%); }
  .stage { width: 100%; height: auto; }
  main > footer { flex-direction: column; margin: 0; }
  .tools { flex-wrap: wrap; }
  .tools button { flex: auto; min-height: 0; height: min(30px, 8.5dvh); padding-block: 0; font-size: 13px; }
}
