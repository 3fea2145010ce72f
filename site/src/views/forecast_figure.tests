import test_tabs { BrowserTab, css }
import ../art/point { Point }
import ../art/shape { Mark }
import ../pages { color_on_plaque, first_visit, open_with, play_to_winter }
import ../rules/bumps { Side }
import ../rules/herd { Herd }
import ../rules/reindeer { Id }
import ../rules/samples { first_herd, ilta, paju, pass_summer, pass_year, ruska }

with test_tabs

const picture = ".forecast canvas"

// The pair that an animal really has in autumn.
fn grown(take herd: Herd, id: Id) -> Rack {
  pass_summer(edit herd)
  Rack.of(herd.members[id].animal, 12.0)
}

// Whether there's bone all along the left beam of `rack`.
fn has_beam(tab: BrowserTab, rack: Rack) -> Bool {
  beam = rack.left.limbs[0].joints
  every ninth in 1..=8 {
    color_on_plaque(tab, picture, [rack], :left, beam[beam.size * ninth / 9].at).a == 255
  }
}

fn has_ring(tab: BrowserTab, rack: Rack, side: Side, mark: Mark) -> Bool {
  found = color_on_plaque(tab, picture, [rack], side, Point { x: mark.at.x + 8.0, y: mark.at.y })
  found.a > 128 and Int(found.r) > Int(found.g) + 40
}

test "the drawing is of the chosen animal's finished pair, and follows a plan at once" {
  set_time_limit(120s)
  var herd = first_herd()
  tab = first_visit()
  expect tab.texts(css(".forecast h4")) == ["Forecast: Ruska’s finished pair"]
  expect has_beam(tab, grown(herd, ruska)) and not has_beam(tab, grown(herd, paju))

  tab.click("Pick Paju")
  expect tab.texts(css(".forecast h4, .forecast .figures"))
    == ["Forecast: Paju’s finished pair", "1,320 g · 20 points"]
  expect has_beam(tab, grown(herd, paju)) and tab.texts(css("h2")) == ["Paju"]

  herd.plan_pasture(paju, :late, :shore)
  herd.plan_lick(paju, :late, :salt)
  expect not has_beam(tab, grown(herd, paju))
  tab.type("Paju’s pasture in weeks 9–12", "Kelp shore")
  tab.type("Paju’s lick in weeks 9–12", "Salt")
  expect has_beam(tab, grown(herd, paju))

  play_to_winter(tab)
  expect tab.count(css(".forecast")) == 0
}

test "the drawing has Ilta's two quirks, and her next only once she has been knocked" {
  var herd = first_herd()
  pass_year(edit herd)
  rack = grown(herd, ilta)
  tab = open_with(herd)
  tab.click("Ilta")
  expect tab.texts(css(".forecast li")).map(quirk => quirk.contains("its right")) == [true, true]
  expect rack.right.marks.size == 2
    and rack.right.marks.all(mark => has_ring(tab, rack, :right, mark))
  expect not has_ring(tab, rack, :left, rack.left.marks[0])

  tab.click("One week")
  expect tab.count(css(".forecast li")) == 3 and has_ring(tab, rack, :left, rack.left.marks[0])
}
