.bench { margin-top: 10px }

header { display: flex; flex-wrap: wrap; align-items: center; justify-content: space-between; gap: 4px 20px; margin-bottom: 8px }
header label { display: flex; flex-direction: row; align-items: center; gap: 12px; margin: 0; font-size: 0.85rem; white-space: nowrap }
header input { width: min(280px, 45vw); margin: 0; accent-color: var(--gold) }

h2 { font-size: 1.3rem }

.compared { display: grid; grid-template-columns: repeat(4, 1fr); gap: 12px }

article.panel { position: relative; display: flex; flex-direction: column; gap: 2px; padding-top: 0; border-top-width: 3px }
article.panel h3 { margin: 0 }
article small { color: var(--muted-foreground); font: 0.8rem var(--font-sans) }

canvas { margin-top: 4px }

.put-back { position: absolute; top: 4px; right: 4px }
.figures { margin: 2px 0 0; font-size: 0.88rem }
.row { --gap: 6px; margin-top: auto; padding-top: 6px }

ul { margin: 0; padding: 0; list-style: none; font-size: 0.8rem }
li { margin: 0 }

.quirks { color: var(--quirk) }

.legend { display: grid; grid-template-columns: repeat(auto-fit, minmax(8em, 1fr)); margin-top: 4px }
.legend li::before { content: "● "; color: var(--stain) }

.vacant { display: grid; place-items: center; min-height: 200px; padding: 20px; border: 1px dashed var(--line); border-radius: var(--radius); text-align: center }

@media (max-width: 900px) {
  .compared { grid-template-columns: 1fr 1fr; gap: 8px }
}
