.forecast { display: flex; flex-wrap: wrap; align-items: center; gap: 8px 16px; margin: 0 }

/* The dashes say that this pair isn't on the wall yet. */
canvas {
  flex: 0 1 360px;
  min-width: 0;
  border: 1px dashed #8a6540;
  border-radius: var(--radius);
  background: radial-gradient(120% 130% at 50% 0, #54392a, #281a15);
}

figcaption { flex: 1 1 220px; display: grid; gap: 4px; margin: 0; color: inherit }

h4 { margin: 0; font: 500 1.05rem var(--font-heading) }

.figures { margin: 0; color: var(--gold); font-size: 0.88rem }

ul { margin: 0; padding: 0; list-style: none; color: var(--quirk); font-size: 0.8rem }
li { margin: 0 }
