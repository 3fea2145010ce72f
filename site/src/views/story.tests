import test_tabs { BrowserTab, css }
import ../pages { compared, open_with, two_winters }
import ../rules/founding
import ../rules/herd { Herd }
import ../rules/samples { member, pass_year }

with test_tabs

// Where the first of these marks is along its line, from 1 to 9.
fn level_of(tab: BrowserTab, mark: Str) -> Int {
  line = tab.bounding_boxes(css(".scale"))[0]
  dot = tab.bounding_boxes(css(mark))[0]
  1 + (8.0 * (dot.x + dot.width / 2.0 - line.x) / line.width).round().to_int_clamped()
}

test "a calf's habits are shown with its mother's and its father's" {
  herd = founding.founded(36631)
  expect [0, 1, 4].map(id => herd.members[id].animal.nature.habits.spread) == [9, 4, 9]
  tab = open_with(herd)
  tab.click("Hilla")
  expect [".mother", ".father", ".own"].map(mark => level_of(tab, mark)) == [9, 4, 9]
  tab.click("Ruska")
  expect level_of(tab, ".own") == 7 and tab.count(css(".mother")) == 0
}

test "a life gives the family and the year of leaving, and leads to the wall" {
  tab = open_with(two_winters())
  expect tab.texts(css(".life p"))
    == ["Born to Aila and Biera.", "Will leave for the wild herd after winter 11."]
  expect tab.is_visible("1 pair on the wall")
  tab.click("Biera")
  expect tab.texts(css(".life p"))
    == ["From the wild herd.", "Calves: Kid.", "Will leave for the wild herd after winter 6."]
  tab.click("2 pairs on the wall")
  expect compared(tab) == ["Biera, winter 1 age 4", "Biera, winter 2 age 5"]
}

test "a bump is remembered by the animal that had it, and fades" {
  var herd = Herd(2, [member("Aila", :cow, :birch), member("Biera", :bull, :fell)])
  pass_year(edit herd)
  bump = herd.members[0].animal.bumps[0]
  tab = open_with(herd)
  tab.click("Aila")
  expect tab.texts(css(".memories li")) == [
    "Year 1, week {bump.week + 1}: its {bump.side.name} antler caught on a birch bough. {bump.kind.label}, now at 90%.",
  ]
  tab.click("Biera")
  expect tab.is_visible("None so far.")
}
