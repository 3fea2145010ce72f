// Where an animal's minerals go this week, and what its antlers have come to.
import ../bench
import ../keeper
import ../questions
import ../rules/grazing { summer_weeks }
import ../rules/minerals { Budget }
import ../rules/reindeer { Id, Reindeer }
import ../words

pub view MineralsPanel(id: Id) {
  live member = keeper.herd.members[id]

  <section class="panel minerals">
    match keeper.herd.season {
      :summer(week) => <div>
        <h3>"This week’s minerals"</h3>
        <Sums budget={keeper.herd.budget(id, week)}/>
        <p class="hint risk">
          if @member.animal.is_wary() {
            "After one knock, {@member.name} is careful for the rest of the summer."
          } else {
            "Chance of a knock this week: {keeper.herd.knock_risk(id)}%"
          }
        </p>
      </div>
      :autumn => <div>
        <h3>"The velvet is off"</h3>
        <p>
          "The tips have hardened, and the bare bone shows a tint from each pasture that fed it."
        </p>
        <p class="hint">"There’s still time to choose companions for next spring’s calves."</p>
      </div>
      :winter => <div>
        <h3>"The antlers have dropped"</h3>
        <p>"They hang on the wall now, just as they grew, beside those of earlier years."</p>
        <p class="hint">
          "What you choose now takes effect in spring, but gives way to a plan for weeks 1–4."
        </p>
        <p class="row">
          <button on.click={bench.show_life(id)}>"See them on the wall"</button>
          if keeper.herd.can_release(id) {
            <button on.click={questions.ask_to_release(id)}>"Let {@member.name} go"</button>
          }
        </p>
      </div>
    }
    <div>
      <Diary animal={@member.animal}/>
      <Measures animal={@member.animal}/>
    </div>
  </section>
}

view Sums(budget: Budget) {
  live whole = max(budget.eaten(), budget.needed())
  live gains = [("Grazing", budget.grazing), ("Share of the lick", budget.lick)]
  live needs = [
    ("Its own body", budget.body),
    ("Milk for her calf", budget.milk),
    ("Mosquitoes", budget.insects),
    ("Fretting alone", budget.fretting),
  ]

  <div class="portions" aria-hidden="true">
    <i class="needed" style.width="{100 * budget.needed() / @whole}%"></i>
  </div>
  <dl class="sums">
    for (label, grams) in @gains if grams > 0 key label {
      <div><dt>{label}</dt><dd>"+{grams} g"</dd></div>
    }
    for (label, grams) in @needs if grams > 0 key label {
      <div class="need"><dt>{label}</dt><dd>"−{grams} g"</dd></div>
    }
    <div class="spare"><dt>"Left for the antlers"</dt><dd>{words.grams(budget.spare())}</dd></div>
  </dl>
  if budget.spare() == 0 {
    <p class="hint short">
      "The body comes first, so nothing will grow. Try a lick or richer grazing."
    </p>
  }
}

// A bar for each week so far, in the tint of the pasture that fed it.
view Diary(animal: Reindeer) {
  <ol class="diary" aria-label="Growth in each week">
    for week in 0..summer_weeks {
      if animal.left.diary.get(week) is some(diet) {
        grams = animal.gain_in(week)
        entry = "Week {week + 1}, {diet.pasture.label}: {grams} g"
        <li
          class="stain-{diet.pasture.name}"
          tabindex="0"
          data-tip={entry}
          aria-label={entry}
          style.height="{2 + grams / 10}px"
        ></li>
      } else {
        <li aria-hidden="true"></li>
      }
    }
  </ol>
}

view Measures(animal: Reindeer) {
  <dl class="measures">
    <div><dt>"Weight"</dt><dd>{words.grams(animal.weight())}</dd></div>
    <div><dt>"Points"</dt><dd>{animal.points()}</dd></div>
    <div><dt>"Quirks"</dt><dd>{animal.left.quirks.size + animal.right.quirks.size}</dd></div>
  </dl>
}
