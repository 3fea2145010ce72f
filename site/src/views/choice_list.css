.choice-list { position: relative; min-width: 0 }

.waiting :global(:is(select, label:has(input:checked))) { border: 1px dashed var(--gold); font-style: italic }

.not-yet { top: -12px; right: 0; z-index: 3; background: var(--gold); pointer-events: none }
.choice-list:has(:global(legend)) .not-yet { top: 8px }
