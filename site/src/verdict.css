.verdict {
  --top: 12cqh;
  position: absolute;
  top: var(--top);
  left: 59%;
  width: min(450px, 78%);
  padding: 16px 24px;
  background: linear-gradient(170deg, #ffeea8, var(--yellow));
  color: var(--ink);
  box-shadow: 0 8px 18px #0004;
  translate: -50% var(--lift, 0);
  rotate: -1.2deg;
  animation: stick 0.25s ease-out;
}

/* After a fall it keeps to the top 45% of the sheet, clear of the ghosts' numbers. To do that it
   may overhang the sheet, but not the window. */
.verdict:not(:has(.grade)) {
  --lift: clamp(50cqh - 50dvh + 6px - var(--top), 45cqh - var(--top) - 100%, 0px);
}

h2 { color: inherit; font-size: 22px; }
p { margin: 4px 0 12px; font-size: 16px; }

.grade {
  position: absolute;
  top: -22px;
  right: -16px;
  display: grid;
  place-items: center;
  width: 76px;
  height: 70px;
  border: 3px solid;
  border-radius: 52% 48% 55% 45%;
  background: var(--paper);
  color: var(--red);
  font-size: 36px;
  rotate: 10deg;
}

@keyframes stick { from { opacity: 0; scale: 1.15; } }

/* On a small sheet it's in the middle, to leave room for a pop on either side. */
@media (max-width: 760px), (max-height: 600px) {
  .verdict { --top: 8cqh; left: 50%; width: min(300px, 72%); padding: 8px 12px; }
  h2 { font-size: 15px; }
  p { margin: 2px 0 6px; font-size: 13px; line-height: 1.25; }
  .grade { top: -22px; right: -10px; width: 44px; height: 42px; font-size: 21px; }
}

/* An upright phone has room below the sheet, and none on it. */
@media (max-width: 760px) and (orientation: portrait) {
  .verdict { top: 102%; left: 50%; width: calc(100vw - 24px); translate: -50% 0; }
  .grade { right: 6px; }
}
