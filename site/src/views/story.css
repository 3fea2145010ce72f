.story { display: grid; grid-template-columns: 1.2fr 1.15fr 0.95fr; gap: 12px; margin-top: 12px; font-size: 0.9rem }

p { margin: 0 0 4px }
.hint { margin-top: 8px }

.habit { display: grid; grid-template-columns: 5em 1fr 5em; align-items: center; gap: 14px; height: 26px; font-size: 0.82rem }
.habit span:first-child { text-align: right }

.scale { position: relative; height: 2px; background: var(--line) }
.scale i { position: absolute; translate: -50% }

.own { top: -5px; width: 12px; height: 12px; border-radius: 50%; background: var(--gold) }
.mother, .father { width: 3px; height: 10px; border-radius: 2px; background: #a9b4dc }
.mother { bottom: 2px }
.father { top: 2px }

.memories { margin: 0; padding: 0; list-style: none }
.memories li { margin: 0 0 4px }
.memories em { color: var(--quirk); font-style: normal }

.life button { margin-top: 6px }

@media (max-width: 1000px) {
  .story { grid-template-columns: repeat(auto-fit, minmax(260px, 1fr)) }
}
