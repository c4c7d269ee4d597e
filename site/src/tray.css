.tray { display: flex; flex-wrap: wrap; gap: 6px; }

button {
  display: flex;
  align-items: center;
  justify-content: start;
  gap: 4px;
  width: 136px;
  padding: 7px 6px;
  border-radius: 4px 14px 14px 4px;
  background: var(--paper);
  color: var(--ink);
  box-shadow: 0 2px 5px #0006;
  line-height: 1.2;
  text-align: start;
  white-space: nowrap;
  transition: translate 0.12s, background 0.12s;
}

button[aria-pressed="true"] { background: var(--yellow); translate: 0 -4px; rotate: -1.5deg; }
button:disabled { opacity: 0.5; box-shadow: none; }
b, small { display: block; color: inherit; font-size: 14px; }

/* A long name takes the tag's whole width, and its picture goes underneath. */
.long { --apparatus-width: 1.5em; display: grid; grid-template-columns: auto 1fr; align-content: center; gap: 0 4px; font-size: 14px; }
.long span { display: contents; }
.long b { grid-area: 1 / 1 / 2 / 3; }

/* Five tags and the toolbar have to share one line under a small sheet. */
@media (max-width: 1080px), (max-height: 760px) {
  .tray { justify-content: center; gap: 4px; --apparatus-width: 32px; }
  button { width: 112px; min-height: 0; padding: 5px 4px; }
  b, small, .long { font-size: 12.5px; }
}

/* Beside the sheet, they have to share its height instead. */
@media (max-height: 520px) and (orientation: landscape) {
  button { height: min(40px, 11dvh); padding-block: 0; line-height: 1.1; }
}
