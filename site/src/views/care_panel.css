.care { grid-area: care; display: grid; grid-template-columns: minmax(0, 1fr); align-content: start; gap: 18px }

fieldset { display: grid; gap: 6px; min-width: 0; margin: 0; padding: 0; border: 0 }
legend, .companion label { margin: 0 0 4px; padding: 0; font: 500 1.1rem var(--font-heading) }

.pastures { grid-template-columns: 1fr 1fr }
.licks { grid-template-columns: repeat(4, 1fr) }

.choice {
  position: relative;
  display: grid;
  grid-template-columns: 1fr;
  align-content: start;
  gap: 1px;
  margin: 0;
  padding: 7px 9px;
  border: 1px solid var(--line);
  border-radius: 8px;
  font-size: 0.88rem;
  cursor: pointer;
}

.choice:hover { border-color: var(--muted-foreground) }
.choice:has(:checked) { border-color: var(--gold); background: var(--chosen) }
.choice:has(:focus-visible) { outline: 2px solid var(--gold); outline-offset: 1px }
.choice small { grid-column: 1; font-size: 0.74rem; font-weight: 400 }

/* The whole card is the radio button. */
.choice input { position: absolute; inset: 0; z-index: 1; width: 100%; height: 100%; margin: 0; opacity: 0; cursor: pointer }

.bars { position: absolute; top: 8px; right: 9px; display: flex; align-items: end; gap: 2px; height: 14px }
.bars i { width: 7px; border-radius: 1px; background: var(--stain); opacity: 0.3 }
.bars i.now { opacity: 1 }

.companion label { display: flex; flex-direction: row; align-items: center; gap: 12px; margin-bottom: 6px }
.companion select { flex: 1; min-width: 0; margin: 0; background-color: var(--night); font: 0.9rem var(--font-sans) }

.expecting { color: var(--gold) }
.no-room { color: var(--quirk) }

legend small { margin-left: 6px; color: var(--muted-foreground); font: 0.76rem var(--font-sans) }
