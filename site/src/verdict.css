.verdict {
  position: absolute;
  top: 12%;
  left: 59%;
  width: min(450px, 78%);
  padding: 16px 24px;
  background: linear-gradient(170deg, #ffeea8, var(--yellow));
  color: var(--ink);
  box-shadow: 0 8px 18px #0004;
  translate: -50% 0;
  rotate: -1.2deg;
  animation: stick 0.25s ease-out;
}

h2 { color: inherit; font-size: 22px; }
p { margin: 4px 0 12px; font-size: 16px; }

.grade {
  position: absolute;
  top: -22px;
  right: -16px;
  display: grid;
  place-items: center;
  width: 76px;
  height: 70px;
  border: 3px solid;
  border-radius: 52% 48% 55% 45%;
  background: var(--paper);
  color: var(--red);
  font-size: 36px;
  rotate: 10deg;
}

@keyframes stick { from { opacity: 0; scale: 1.15; } }
