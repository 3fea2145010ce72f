// The whole herd's plans for the summer.
import fields { Fields }
import extra/data_table { column }
import ../keeper
import ../rules/care
import ../rules/grazing { Lick, Pasture }
import ../rules/plan { Part }
import ../rules/reindeer { Id }
import ../words

data Line { id: Id, name: Text }

Line is Fields

pub view Planner() {
  live lines = keeper.herd.at_home().map(id => Line { id, name: keeper.herd.members[id].name })
  live columns = [column("name", "Reindeer", sortable: false)] + Part.all.map(part => {
    now = if keeper.herd.is_under_way(part) { " · now" } else { "" }
    column(part.name, "Weeks {words.weeks(part)}{now}", has_data: false)
  })

  live table = data_table.table(@lines, line => "{line.id}", @columns)

  <section class="panel planner">
    <header>
      <h3>"The summer’s plan"</h3>
      <p class="hint">
        "Plans act once as each part begins, year after year. What you plan for the part under way happens at once."
      </p>
    </header>
    <data_table.Table table={@table} label="Plans" class="in-pane plans">
      view cell(line, field) {
        if Part.from_name(field) is some(part) {
          <PartCell id={line.id} part={part}/>
        } else {
          <NameCell id={line.id}/>
        }
      }
    </data_table.Table>
  </section>
}

view NameCell(id: Id) {
  live member = keeper.herd.members[id]

  <div class="who">
    <strong>{@member.name}</strong>
    if @member.care.companion is some(other) {
      <small>"with {keeper.herd.members[other].name}"</small>
    }
  </div>
}

view PartCell(id: Id, part: Part) {
  live name = keeper.herd.members[id].name
  live entry = keeper.herd.members[id].care.plan.entry(part)
  live winner = care.overruled_by(keeper.herd.members, id, part)

  <div class="entry">
    <select
      aria-label="{@name}’s pasture in weeks {words.weeks(part)}"
      class.blank={@entry.pasture is none}
      class.lost={@winner is not none}
      value={@entry.pasture}
      on.change={keeper.plan_pasture(id, part, value)}
    >
      <option value="">"Keep pasture"</option>
      for pasture in Pasture.all { <option value={pasture.name}>{pasture.label}</option> }
    </select>
    <select
      aria-label="{@name}’s lick in weeks {words.weeks(part)}"
      class.blank={@entry.lick is none}
      value={@entry.lick}
      on.change={keeper.plan_lick(id, part, value)}
    >
      <option value="">"Keep lick"</option>
      for lick in Lick.all { <option value={lick.name}>{lick.label}</option> }
    </select>
    if @winner is some(other) {
      <p class="overruled">"Overruled by {keeper.herd.members[other].name}"</p>
    }
  </div>
}
