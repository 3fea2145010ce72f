// The whole herd's plans for the summer, and what will come of them.
import fields { Fields }
import icons { Icon }
import extra/data_table { Column, column }
import ../keeper
import ../rules/forecast { Forecast }
import ../rules/grazing { Lick, Pasture }
import ../rules/herd { Herd }
import ../rules/plan { Part, overruled_by }
import ../rules/reindeer { Id }
import ../tending
import ../words
import ./choice_list { ChoiceList, choice_list }
import ./forecast_figure { ForecastFigure }

data Line { id: Id, name: Text }

Line is Fields

fn columns_for(herd: Herd) -> List<Column> {
  var columns: List<Column> = [column("name", "Reindeer", sortable: false)]
  for part in Part.all {
    now = if herd.is_under_way(part) { " · now" } else { "" }
    columns.push(column(part.name, "Weeks {words.weeks(part)}{now}", has_data: false))
  }

  if herd.season is :summer(_) {
    columns.push(column("pair", "Final pair", has_data: false))
    columns.push(column("knock", "Knock chance", has_data: false))
  }

  columns
}

pub view Planner() {
  live lines = keeper.herd.at_home().map(id => Line { id, name: keeper.herd.members[id].name })
  live columns = columns_for(keeper.herd)
  live table = data_table.table(@lines, line => "{line.id}", @columns)

  <section class="panel planner">
    <header>
      <h3>"The summer’s plan"</h3>
      <p class="hint">
        "Plans act once as each part begins, year after year. What you plan for the part under way happens at once."
        if keeper.herd.season is :summer(_) {
          " The figures are a forecast, if you change nothing more."
        } else {
          " " <span class="away">"The forecast returns in spring."</span>
        }
      </p>
    </header>
    if tending.forecast_for(tending.picked) is some(told) {
      <div class="drawn"><ForecastFigure told={told}/></div>
    }
    <data_table.Table table={@table} label="Plans and forecasts" cards={false} class="plans">
      view cell(line, field) {
        if Part.from_name(field) is some(part) {
          <PartCell id={line.id} part={part}/>
        } else if field == "name" {
          <NameCell id={line.id}/>
        } else if tending.forecast_for(line.id) is some(told) {
          if field == "pair" {
            <p class="pair">
              <span class="grams">{words.grams(told.finished.weight())}</span>
              " "
              <span class="note">{words.points(told.finished.points())}</span>
            </p>
          } else {
            <p class="knock" class.safe={told.knock_chance == 0}>"{told.knock_chance}%"</p>
          }
        }
      }
    </data_table.Table>
  </section>
}

view NameCell(id: Id) {
  live member = keeper.herd.members[id]

  <div class="who">
    <button
      class="plain"
      aria-label="Pick {@member.name}"
      aria-pressed={id == tending.picked}
      on.click={tending.pick(id)}
    >
      {@member.name}
    </button>
    if @member.care.companion is some(other) {
      <span class="note">"with {keeper.herd.members[other].name}"</span>
    }
  </div>
}

view PartCell(id: Id, part: Part) {
  live name = keeper.herd.members[id].name
  live entry = keeper.herd.members[id].care.plan.entry(part)
  live winner = overruled_by(keeper.herd.members, id, part)
  live pastures =
    choice_list(@entry.pasture, on.choose: keeper.choose(:plan_pasture(id, part, value)))
  live licks = choice_list(@entry.lick, on.choose: keeper.choose(:plan_lick(id, part, value)))

  <div class="entry">
    <ChoiceList list={@pastures}>
      <select
        aria-label="{@name}’s pasture in weeks {words.weeks(part)}"
        class.blank={@pastures.shown is none}
        class.lost={@winner is not none and not @pastures.is_waiting}
        value={@pastures.shown}
        on.change={@pastures.reach(value)}
      >
        <option value="">"Keep pasture"</option>
        for pasture in Pasture.all { <option value={pasture.name}>{pasture.label}</option> }
      </select>
    </ChoiceList>
    <ChoiceList list={@licks}>
      <select
        aria-label="{@name}’s lick in weeks {words.weeks(part)}"
        class.blank={@licks.shown is none}
        value={@licks.shown}
        on.change={@licks.reach(value)}
      >
        <option value="">"Keep lick"</option>
        for lick in Lick.all { <option value={lick.name}>{lick.label}</option> }
      </select>
    </ChoiceList>
    if @winner is some(other) {
      <p class="overruled">"Overruled by {keeper.herd.members[other].name}"</p>
    }
    if tending.forecast_for(id) is some(told) { <Gain told={told} part={part}/> }
  </div>
}

// A bar for each week of a part, as in the diary, and what they add up to.
view Gain(told: Forecast, part: Part) {
  live diary = told.finished.left.diary

  <p class="gain">
    <span class="weeks" aria-hidden="true">
      for week in part.first_week..part.end() {
        <i
          class="stain-{@diary[week].pasture.name}"
          class.to-come={week >= told.from}
          style.height="{2 + told.finished.gain_in(week) / 20}px"
        ></i>
      }
    </span>
    <span class="grams">{words.grams(told.gain_in(part))}</span>
    if told.from < part.end() {
      " " <span class="note">{@diary[part.end() - 1].pasture.label}</span>
    }
  </p>
  if told.barren_parts().has(part) {
    <p class="barren"><Icon name={icons.triangle_alert}/>{words.barren(told, part)}</p>
  }
}
