h2 { font-size: 28px; }
ul { display: grid; gap: 10px; padding: 0; }
li { display: grid; grid-template-columns: 46px 1fr; align-items: center; gap: 12px; }

/* The button has the focus, so it would otherwise scroll a short window past the first points. */
.closing { position: sticky; bottom: 0; background: var(--paper); box-shadow: 0 22px 0 30px var(--paper); }
