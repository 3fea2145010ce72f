.tending {
  display: grid;
  grid-template: "portrait roster roster" auto "portrait care minerals" 1fr / 1.2fr 1.15fr 0.95fr;
  gap: 12px;
  min-height: 430px;
}

.roster { grid-area: roster; display: grid; grid-auto-flow: column; grid-auto-columns: 1fr; gap: 6px }

.roster button {
  display: grid;
  gap: 0;
  justify-items: center;
  padding: 6px 2px;
  border: 1px solid var(--line);
  border-radius: var(--radius);
  background: var(--panel);
}

.roster button:hover { border-color: var(--muted-foreground) }
.roster button[aria-pressed="true"] { border-color: var(--gold); background: #3a2f22 }
.roster small { color: var(--muted-foreground); font-size: 0.75rem }

.portrait { grid-area: portrait; position: relative; margin: 0; overflow: hidden; border-radius: var(--radius) }
.portrait canvas { position: absolute; height: 100% }

figcaption {
  position: absolute;
  inset: auto 0 0;
  display: flex;
  align-items: center;
  gap: 4px;
  padding: 20px 14px 8px;
  background: linear-gradient(#12151f00, #12151f8c);
  color: #fff;
}

figcaption button { color: inherit }
figcaption small { max-width: 9em; margin-left: auto; color: inherit; font-size: 0.75rem; line-height: 1.25; text-align: right }

h2 { font-size: 1.7rem }
