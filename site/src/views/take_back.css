/* This lies between the pastures and the plans, and waits at the window's edge when it's out of view. */
.take-back {
  position: sticky;
  inset-block: 0;
  z-index: 2;
  display: flex;
  align-items: center;
  gap: 10px;
  margin: 6px 0 -6px;
  padding: 6px 0;
  background: var(--night);
}

.under-warning { top: 4.5rem }

/* It's always in view, so the page needn't scroll when it gets the focus. */
button, p { scroll-margin-block: -3.5rem }

button { flex: none }

p { min-width: 0; margin: 0; outline-offset: 3px; overflow-wrap: anywhere; font-size: 0.88rem; line-height: 1.2 }

/* The button is under the pastures' panel. */
@media (min-width: 1001px) {
  .take-back { padding-left: calc(36% + 8px) }
}

/* On a phone it stays just over the season's bar. */
@media (max-width: 760px) {
  .take-back {
    position: fixed;
    inset: auto 0 var(--season-bar);
    min-height: calc(var(--bars) - var(--season-bar));
    margin: 0;
    padding: 2px 12px;
    border-top: 1px solid var(--line);
  }

  p { font-size: 0.8rem }
}
