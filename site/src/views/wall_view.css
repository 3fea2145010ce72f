.toolbar { display: flex; flex-wrap: wrap; align-items: center; gap: 8px; margin-bottom: 8px }
.toolbar select { width: auto; max-width: 100%; margin: 0; background-color: var(--night) }
.toolbar .hint { flex: 1 0 9em }

.wall {
  display: flex;
  overflow-x: auto;
  border-radius: var(--radius);
  background:
    repeating-linear-gradient(#0000 0 54px, #0006 54px 56px, #ffffff0d 56px 57px) local,
    repeating-linear-gradient(0.4deg, #0000 0 5px, #0000000f 5px 7px, #0000 7px 16px) local,
    radial-gradient(120% 130% at 50% 0, #54392a, #281a15);
  scrollbar-color: #8a6540 #1f1410;
}

.wall section { flex: none; padding: 6px 14px 8px; border-right: 10px solid #1d120e99 }

.pairs { display: grid; gap: 2px 4px }

h3 { position: sticky; left: 14px; width: fit-content; font-size: 1.05rem; color: #f0d9b0 }

.plaque { width: 152px; display: grid; justify-items: center; padding: 0 0 4px; border-radius: 8px }
.plaque:hover { background: #ffe2b014 }

.plaque span {
  max-width: 148px;
  overflow: hidden;
  text-overflow: ellipsis;
  padding: 0 8px;
  border-radius: 3px;
  background: #1a100cb3;
  color: #f0d9b0;
  font-size: 0.85rem;
  white-space: nowrap;
}

.plaque small { display: inline; color: #c4a982 }
.plaque[aria-pressed="true"] { background: #ffd98a1f; box-shadow: inset 0 0 0 1.5px var(--gold) }
