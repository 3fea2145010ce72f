// The three choices that the keeper makes for an animal.
import ../keeper
import ../rules/grazing { Lick, Pasture }
import ../rules/plan { Part }
import ../rules/reindeer { Id }
import ../rules/spring { Outlook }
import ../words
import ./animal_option { animal_in, value_for }
import ./choice_list { ChoiceList, choice_list }

pub view CarePanel(id: Id) {
  live care = keeper.herd.members[id].care
  live pastures = choice_list(@care.pasture, on.choose: keeper.choose(:move(id, value)))
  live licks = choice_list(@care.lick, on.choose: keeper.choose(:set_lick(id, value)))

  <section class="panel care">
    <ChoiceList list={@pastures}>
      <fieldset class="pastures">
        <legend>"Pasture " <small>"More than two animals crowd it."</small></legend>
        for pasture in Pasture.all {
          <RadioCard
            group="pasture"
            label={pasture.label}
            note={words.pasture_note(pasture)}
            is_chosen={@pastures.shown == pasture}
            on.choose={@pastures.reach(pasture)}
          >
            <ForageBars pasture={pasture}/>
          </RadioCard>
        }
      </fieldset>
    </ChoiceList>
    <ChoiceList list={@licks}>
      <fieldset class="licks">
        <legend>
          "Mineral lick " <small>"Its users share {grazing.lick_grams} g a week."</small>
        </legend>
        for lick in Lick.all {
          <RadioCard
            group="lick"
            label={lick.label}
            note={lick.effect}
            is_chosen={@licks.shown == lick}
            on.choose={@licks.reach(lick)}
          />
        }
      </fieldset>
    </ChoiceList>
    <CompanionField id={id}/>
  </section>
}

view RadioCard(
  group: HtmlName,
  label: Str,
  note: Str,
  is_chosen: Bool,
  children: view(),
  on.choose,
) {
  <label class="choice">
    <input
      type="radio"
      name={group}
      aria-label={label}
      checked={is_chosen}
      on.change={on.choose()}
    />
    <strong>{label}</strong>
    <small>{note}</small>
    children()
  </label>
}

// A bar for each part of the summer, which shows what the pasture is worth then.
view ForageBars(pasture: Pasture) {
  <span class="bars stain-{pasture.name}" aria-hidden="true">
    for part in Part.all {
      worth = grazing.worth(pasture, part.first_week)
      <i class.now={keeper.herd.is_under_way(part)} style.height="{(worth - 100) / 10}px"></i>
    }
  </span>
}

view CompanionField(id: Id) {
  live companions = choice_list(
    keeper.herd.members[id].care.companion,
    on.choose: keeper.choose(:set_companion(id, value)),
  )

  <div class="companion">
    <ChoiceList list={@companions}>
      <label>
        "Companion"
        <select
          value={value_for(@companions.shown)}
          on.change={@companions.reach(animal_in(value))}
        >
          <option value="{value_for(none)}">"Nobody"</option>
          for other in keeper.herd.at_home() if other != id {
            member = keeper.herd.members[other]
            <option value="{other}">
              "{member.name} ({member.animal.nature.temper.name} {member.animal.nature.sex.name})"
            </option>
          }
        </select>
      </label>
    </ChoiceList>
    <p class="hint">{words.company(keeper.herd.companion_temper(id))}</p>
    <Calves outlook={spring.outlook(keeper.herd.members, id)}/>
  </div>
}

view Calves(outlook: Outlook) {
  if outlook.own is some(own) {
    <p class="hint" class.expecting={own == :calf}>{words.prospect(own)}</p>
  }
  <div aria-live="polite">
    for pair in outlook.crowded_out key pair.mother {
      <p class="hint no-room">{words.no_room(keeper.herd, pair)}</p>
    }
  </div>
  if not outlook.crowded_out.is_empty() {
    <p class="hint">"In winter, you can let an animal go."</p>
  }
}
