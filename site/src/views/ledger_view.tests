import test_tabs { css }
import ../pages { open_with, two_winters }
import ../rules/samples { pass_to_winter }

with test_tabs

test "the ledger has one line for each animal, side and winter, with its figures" {
  tab = open_with(two_winters())
  tab.click("The ledger")
  expect tab.count(css("tbody tr")) == 14

  // Biera had 202, 106 and 85 g a week to spare in his first summer, and each odd gram goes to the
  // right.
  tab.click("Weight (g)")
  tab.click("Weight (g)")
  expect tab.texts(css("tbody tr:nth-child(1) td"))[..5] == ["Biera", "1", "right", "4", "788"]
  expect tab.texts(css("tbody tr:nth-child(2) td"))[..5] == ["Biera", "1", "left", "4", "784"]
}

test "a line gives its antler's points, beam and quirks" {
  var herd = Herd(2, [samples.member("Aila", :cow, :birch)])
  pass_to_winter(edit herd)
  bump = herd.members[0].animal.bumps[0]
  antler = herd.members[0].animal.antler(bump.side)
  beam = 0.9 * F64(antler.branches[0].weight()).pow(0.76)

  tab = open_with(herd)
  tab.click("The ledger")
  line = tab.texts(css("tbody tr:nth-child({Int(bump.side) + 1}) td"))
  expect line[5..] == ["{antler.points()}", beam.to_fixed(0), "{bump.kind.name} 100%"]
}
