.season-bar { display: flex; align-items: center; gap: 8px; margin-left: auto }

.date { display: flex; gap: 10px; margin: 0 8px 0 0; font-variant-numeric: tabular-nums; white-space: nowrap }
.date span { color: var(--muted-foreground) }

.primary { min-width: 10.5em; background: var(--gold); color: #22180a }

/* On a phone the bar stays in reach, however far the page is scrolled. */
@media (max-width: 760px) {
  .season-bar {
    position: fixed;
    inset: auto 0 0;
    z-index: 2;
    height: var(--season-bar);
    padding: 0 12px;
    border-top: 1px solid var(--line);
    background: var(--night);
  }

  .date { flex-direction: column; gap: 0; margin-right: auto; font-size: 0.8rem; line-height: 1.25 }
  .primary { min-width: 0 }
}

/* The narrowest screens have no room for the icons. If the words still don't fit, they wrap. */
@media (max-width: 26rem) {
  button { flex-shrink: 1; padding: 0 10px; font-size: 0.875rem; line-height: 1.1; white-space: normal }
  button :global(svg) { display: none }
}
