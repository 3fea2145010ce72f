.tending {
  display: grid;
  grid-template: "portrait roster roster" auto "portrait care minerals" 1fr / 1.2fr 1.15fr 0.95fr;
  gap: 12px;
  min-height: 430px;
}

.roster { grid-area: roster; display: grid; grid-auto-flow: column; grid-auto-columns: 1fr; gap: 6px }

.roster button {
  position: relative;
  display: grid;
  gap: 0;
  min-width: 0;
  white-space: normal;
  overflow-wrap: anywhere;
  justify-items: center;
  padding: 6px 2px;
  border: 1px solid var(--line);
  border-radius: var(--radius);
  background: var(--panel);
}

.roster button:hover { border-color: var(--muted-foreground) }
.roster button[aria-pressed="true"] { border-color: var(--gold); background: var(--chosen) }
.roster small { color: var(--muted-foreground); font-size: 0.75rem }

.stalls { top: -8px; display: flex; align-items: center; gap: 3px; background: var(--quirk) }

.portrait { grid-area: portrait; position: relative; margin: 0; overflow: hidden; border-radius: var(--radius) }
.portrait canvas { position: absolute; height: 100% }

figcaption {
  position: absolute;
  inset: auto 0 0;
  display: flex;
  align-items: center;
  gap: 4px;
  padding: 20px 14px 8px;
  background: linear-gradient(#12151f00, #12151f8c);
  color: #fff;
}

figcaption button { color: inherit }
figcaption small { max-width: 9em; margin-left: auto; color: inherit; font-size: 0.75rem; line-height: 1.25; text-align: right }

h2 { min-width: 0; overflow: hidden; font-size: 1.7rem; text-overflow: ellipsis; white-space: nowrap }

@media (max-width: 1000px) {
  .tending { grid-template: "roster roster" auto "portrait minerals" minmax(380px, auto) "care care" auto / 1.2fr 1fr }
}

@media (max-width: 760px) {
  .tending { grid-template: "roster" auto "portrait" min(92vw, 420px) "care" auto "minerals" auto / minmax(0, 1fr) }
  .roster { grid-auto-flow: row; grid-template-columns: repeat(3, minmax(0, 1fr)) }
}
