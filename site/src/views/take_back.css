.take-back { display: flex; align-items: center; gap: 12px; margin-top: 12px }

p { min-width: 0; margin: 0; overflow-wrap: anywhere; font-size: 0.88rem; line-height: 1.2 }
