.planner { display: grid; grid-template-columns: minmax(0, 1fr); gap: 6px 16px; margin-top: 12px }

header { grid-column: 1 / -1; display: flex; flex-wrap: wrap; align-items: baseline; gap: 0 14px }

/* The columns keep their widths, whatever notes come and go. */
.plans { --row-background: var(--panel) }
.plans :global(table) { width: 100%; table-layout: fixed }
.plans :global(th) { background: var(--panel) }
.plans :global(:is(th, td)) { padding-inline: 6px; vertical-align: top; white-space: normal }
.plans :global(td:has(.waiting)) { overflow: visible }
.plans :global(th:first-child) { width: 7.5em }
.plans :global(th:nth-child(n + 5)) { width: 7.4em }

.who { display: grid; justify-items: start }
.who button { max-width: 100%; min-height: 32px; padding: 0; font: 500 1.1rem/1.2 var(--font-heading); text-align: left }
.who button:hover { text-decoration: underline }
.who [aria-pressed="true"] { color: var(--gold); text-decoration: underline; text-underline-offset: 4px }

/* The two fields are side by side where there's room, and otherwise one over the other. */
.entry { display: flex; flex-wrap: wrap; gap: 4px }
.entry p { flex: 1 0 100%; margin: 0; font-size: 0.8rem; line-height: 1.3 }
.entry :global(.choice-list) { flex: 1 1 6.4em; width: 0; font-size: 0.8rem }
.entry :global(.choice-list:first-child) { flex-basis: 8.2em }

select {
  display: block;
  width: 100%;
  min-width: 0;
  margin: 0;
  padding-inline: 6px 18px;
  border-color: var(--gold);
  border-radius: 8px;
  background-color: var(--chosen);
  background-position-x: right 9px, right 5px;
  font-size: inherit;
}

select.blank { border-color: var(--line); background-color: var(--night); color: var(--muted-foreground) }
select.lost { border: 1px dashed; background-color: var(--night); color: #a9b4dc; text-decoration: line-through }

.overruled { color: #a9b4dc }
.away { color: var(--gold) }

.note { color: var(--muted-foreground); font-size: 0.75rem; font-weight: 400 }

.gain { display: flex; flex-wrap: wrap; align-items: baseline; gap: 0 7px }
.gain .grams { font-size: 0.88rem; font-weight: 500; font-variant-numeric: tabular-nums }

.weeks { display: flex; align-items: end; gap: 2px; height: 18px; margin-left: 2px }
.weeks i { width: 7px; border-radius: 1px; background: var(--stain) }
.weeks .to-come { opacity: 0.45 }

.barren { display: flex; gap: 5px; padding: 3px 6px; border-radius: 6px; background: #ff8f9c24; color: var(--quirk) }
.barren :global(svg) { flex: none; margin-top: 1px }

.pair, .knock { margin: 0 }
.pair { display: grid }
.pair .grams, .knock { font: 1.25rem/1.6 var(--font-heading) }
.pair .grams { color: var(--gold) }
.safe { color: var(--muted-foreground) }

@media (min-width: 1001px) {
  .planner:has(.drawn) { grid-template-columns: minmax(0, 1fr) clamp(220px, 20vw, 300px) }
  .drawn { grid-area: 2 / 2; align-self: start; position: sticky; top: 12px; margin-top: 8px }
}

@media (max-width: 760px) {
  .planner { padding-inline: 8px }
  header, .drawn { padding-inline: 3px }
  .plans { margin-inline: 0; padding-inline: 0 }

  /* Each animal is a card, with the three parts side by side and its totals under them. */
  .plans :global(:is(table, tbody)) { display: block }
  .plans :global(thead) { display: none }
  .plans :global(tr) { display: grid; grid-template-columns: repeat(3, minmax(0, 1fr)); gap: 6px; padding: 10px 3px; border-top: 1px solid var(--line) }
  .plans :global(td) { display: block; height: auto; padding: 0; overflow: visible; border: 0; background: none; box-shadow: none }
  .plans :global(td:first-child) { grid-column: 1 / -1 }
  .plans :global(td:nth-child(5)) { grid-column: span 2 }

  .plans :global(td:not(:first-child))::before {
    content: attr(data-label);
    display: block;
    color: var(--muted-foreground);
    font-size: 0.75rem;
  }

  .who { display: flex; flex-wrap: wrap; align-items: baseline; gap: 0 8px }
  .pair { display: block }

  .entry :global(.choice-list) { font-size: 0.75rem }
}
