h2 { font-size: 28px; }
ul { display: grid; gap: 10px; padding: 0; }
li { display: grid; grid-template-columns: 46px 1fr; align-items: center; gap: 12px; }

/* It has the focus, so it would otherwise scroll a short window past the first points. */
button.primary { position: sticky; bottom: 0; }
