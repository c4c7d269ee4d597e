nav { display: flex; gap: 5px; }

button {
  position: relative;
  display: grid;
  place-items: center;
  width: 38px;
  height: 38px;
  padding: 3px 0 0;
  border-radius: 9px 9px 3px 3px;
  background: #ffffff21;
  color: var(--paper);
  font-size: 19px;
}

button:hover { background: #ffffff40; }
button[aria-pressed="true"] { background: var(--yellow); color: var(--ink); }

.volume { align-content: center; gap: 0; padding: 0; border: 1px dashed #ffffff80; font-size: 11px; line-height: 1; }
.volume b { font-size: 1.3em; }

small {
  position: absolute;
  right: -3px;
  bottom: -8px;
  min-width: 19px;
  padding: 0 3px;
  border: 1.5px solid;
  border-radius: 10px;
  background: var(--paper);
  color: var(--red);
  font-size: 11px;
  font-weight: bold;
  line-height: 15px;
  text-align: center;
  rotate: 8deg;
}

@media (max-width: 760px) {
  nav { gap: min(5px, 1vw); }
  button { width: min(38px, 8.5vw); min-width: 0; }
}

@media (max-height: 520px) and (orientation: landscape) {
  nav { flex-direction: column; gap: min(4px, 1dvh); }
  button { width: 34px; height: 8.6dvh; min-width: 0; min-height: 0; font-size: 16px; }
  .volume { font-size: 9px; }
  small { top: -3px; right: -8px; bottom: auto; }
}
