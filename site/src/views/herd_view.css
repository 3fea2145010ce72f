.tending {
  display: grid;
  grid-template: "portrait roster roster" auto "portrait care minerals" 1fr / 1.2fr 1.15fr 0.95fr;
  gap: 12px;
  min-height: 430px;
}

.roster { grid-area: roster; display: grid; grid-auto-flow: column; grid-auto-columns: 1fr; gap: 6px }

.roster button {
  display: grid;
  gap: 0;
  justify-items: center;
  padding: 6px 2px;
  border: 1px solid var(--line);
  border-radius: var(--radius);
  background: var(--panel);
}

.roster button:hover { border-color: var(--muted-foreground) }
.roster button[aria-pressed="true"] { border-color: var(--gold); background: #3a2f22 }
.roster small { color: var(--muted-foreground); font-size: 0.75rem }

.portrait { grid-area: portrait; position: relative; margin: 0; overflow: hidden; border-radius: var(--radius) }
.portrait canvas { position: absolute; height: 100% }

figcaption { position: absolute; inset: auto 0 0; padding: 10px 14px; color: #fff; text-shadow: 0 1px 6px #000a }

h2 { font-size: 1.7rem }
