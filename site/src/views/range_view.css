.range { position: relative; margin-bottom: 12px; overflow: hidden; border-radius: var(--radius) }

canvas { height: clamp(200px, min(23vw, 100vh - 550px), 340px); touch-action: pan-y }
.can-grab { cursor: grab }
.grabbing { cursor: grabbing }

.tip, .signs { position: absolute; color: #fff; text-align: center; pointer-events: none; user-select: none }

.tip { inset: 6px 0 auto; margin: 0; font-size: 0.82rem; opacity: 0.9 }

.signs {
  inset: 0;
  display: grid;
  grid-template-columns: repeat(4, 1fr);
  background: linear-gradient(#12151f00 calc(100% - 28px), #12151f73);
  font: italic 0.95rem var(--font-heading);
}

.signs span { align-content: end; padding-bottom: 2px }
.signs .target { background: linear-gradient(#ffd98a00 35%, #ffd98a59) }

@media (max-width: 760px) {
  .signs { font-size: 0.8rem }
  .signs span { padding: 0 }
  .tip { font-size: 0.72rem }
}
