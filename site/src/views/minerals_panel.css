.minerals { grid-area: minerals; display: grid; align-content: space-between; gap: 10px }
.minerals p { margin: 6px 0 0 }

.portions { height: 10px; margin: 8px 0; overflow: hidden; border-radius: 5px; background: var(--gold) }
.needed { display: block; height: 100%; background: #6d7aa6; transition: width 0.3s }

dl { display: block; margin: 0 }
dt, dd { margin: 0; color: inherit; font-size: inherit; font-variant-numeric: tabular-nums }

.sums div { display: flex; justify-content: space-between; padding: 2px 0; font-size: 0.9rem }
.sums .need { color: #a9b4dc }
.sums .spare { margin-top: 4px; padding-top: 6px; border-top: 1px solid var(--line); color: var(--gold); font-weight: 600 }

.short { color: var(--quirk) }

.measures { display: grid; grid-template-columns: 1.5fr 1fr 1fr }
.measures dt { color: var(--muted-foreground); font-size: 0.78rem }
.measures dd { font: 1.5rem var(--font-heading) }

.diary { display: flex; align-items: end; gap: 3px; height: 38px; margin: 0 0 8px; padding: 0; list-style: none }
.diary li { flex: 1; height: 2px; margin: 0; border-radius: 2px; background: var(--stain, var(--line)) }
