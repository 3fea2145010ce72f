.range { position: relative; margin-bottom: 12px; overflow: hidden; border-radius: var(--radius) }

canvas { height: clamp(200px, min(23vw, 100vh - 510px), 340px) }

.signs {
  position: absolute;
  inset: auto 0 0;
  display: grid;
  grid-template-columns: repeat(4, 1fr);
  padding: 14px 0 2px;
  background: linear-gradient(#12151f00, #12151f8c);
  color: #fff;
  font: italic 0.95rem var(--font-heading);
  text-align: center;
  pointer-events: none;
}
