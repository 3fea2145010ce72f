.choice-list { position: relative; min-width: 0 }

.waiting :global(:is(select, label:has(input:checked))) { border: 1px dashed var(--gold); font-style: italic }

/* This sits on the list's edge, so that nothing moves from under a press when it goes. */
.not-yet {
  position: absolute;
  top: -12px;
  right: 0;
  z-index: 3;
  padding: 0 6px;
  border-radius: 8px;
  background: var(--gold);
  color: var(--night);
  font: 600 0.68rem/15px var(--font-sans);
  white-space: nowrap;
  pointer-events: none;
}

.choice-list:has(:global(legend)) .not-yet { top: 8px }
