.planner { margin-top: 12px }

header { display: flex; flex-wrap: wrap; align-items: baseline; gap: 0 14px; margin-bottom: 6px }

/* The columns keep their widths, so that no field moves when a note comes or goes. */
.plans { --row-background: var(--panel) }
.plans :global(table) { width: 100%; table-layout: fixed }
.plans :global(th) { background: var(--panel) }
.plans :global(:is(th, td)) { padding-inline: 6px; vertical-align: top; white-space: normal }
.plans :global(th:first-child) { width: 7.5em }

.who { display: grid; justify-items: start }
.who small { color: var(--muted-foreground); font-size: 0.75rem; font-weight: 400 }

/* The two fields are side by side where there's room, and otherwise one over the other. */
.entry { display: flex; flex-wrap: wrap; gap: 4px }
.entry p { flex: 1 0 100%; margin: 0; font-size: 0.8rem; line-height: 1.3 }

select {
  flex: 1 1 6.4em;
  width: 0;
  min-width: 0;
  margin: 0;
  padding-inline: 6px 18px;
  border-color: var(--gold);
  border-radius: 8px;
  background-color: #3a2f22;
  background-position-x: right 9px, right 5px;
  font-size: 0.8rem;
}

select:first-child { flex-basis: 8.2em }
select.blank { border-color: var(--line); background-color: var(--night); color: var(--muted-foreground) }
select.lost { border: 1px dashed; background-color: var(--night); color: #a9b4dc; text-decoration: line-through }

.overruled { color: #a9b4dc }

@media (max-width: 760px) {
  .planner { padding-inline: 8px }
  .plans :global(tr) { column-gap: 6px }
  .plans :global(td) { padding-inline: 0 }

  /* A field that gets the focus is scrolled clear of the season's bar. */
  select { scroll-margin-bottom: 76px; font-size: 0.75rem }
}
