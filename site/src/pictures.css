svg {
  display: block;
  stroke: currentColor;
  stroke-width: 2;
  stroke-linecap: round;
  stroke-linejoin: round;
}

.apparatus { flex: none; width: var(--apparatus-width, 46px); }
.handwriting { height: 1.35em; max-width: 100%; fill: none; }
