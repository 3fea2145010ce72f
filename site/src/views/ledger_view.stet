// Every shed antler as a line in a table, for finding the heaviest or the oddest.
import fields { Fields }
import extra/data_table { DataTable, column }
import ../art/shape { shape_of }
import ../keeper
import ../rules/herd { Herd }
import ../rules/wall { Shed }

data Entry {
  id: Text,
  name: Text,
  winter: Int,
  side: Text,
  age: Int,
  grams: Int,
  points: Int,
  beam: Int,
  quirks: Text,
}

Entry is Fields

fn entry_for(herd: Herd, shed: Shed) -> Entry {
  Shed { label, antler } = shed
  member = herd.members[label.animal]
  Entry {
    id: "{label.animal} {label.side.name} {label.year}",
    name: member.name,
    winter: label.year,
    side: label.side.name,
    age: label.year - member.animal.nature.born,
    grams: antler.weight(),
    points: antler.points(),
    beam: shape_of(antler).beam_length().round().to_int_clamped(),
    quirks: antler.quirks.map(quirk => "{quirk.bump.kind.name} {quirk.strength}%").join(", "),
  }
}

pub view LedgerView() {
  live entries = keeper.herd.wall.sheds.map(shed => entry_for(keeper.herd, shed))
  live columns = [
    column("name", "Reindeer", filter: true),
    column("winter", "Winter", numeric: true),
    column("side", "Side"),
    column("age", "Age", numeric: true),
    column("grams", "Weight (g)", numeric: true),
    column("points", "Points", numeric: true),
    column("beam", "Beam (cm)", numeric: true),
    column("quirks", "Quirks"),
  ]
  live table = data_table.table(@entries, entry => entry.id, @columns, default_sort: "-winter")

  <section class="panel">
    <h3>"Every antler on the wall"</h3>
    <DataTable table={@table} label="Shed antlers" empty="No antlers match."/>
  </section>
}
