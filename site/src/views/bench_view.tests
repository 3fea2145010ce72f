import test_tabs { BrowserTab, TestColor, css }
import ../art/antlers { Rack, stain }
import ../pages { color_on_plaque, compared, open_with, two_winters }
import ../rules/grazing { Pasture }
import ../rules/herd { Herd }
import ../rules/samples { pass_to_winter }

with test_tabs

fn open_wall(herd: Herd) -> BrowserTab {
  tab = open_with(herd)
  tab.click("The wall")
  tab
}

test "the bench starts with a calf between its parents, and gives their figures" {
  tab = open_wall(two_winters())
  expect compared(tab) == ["Aila, winter 1 age 4", "Kid, winter 2 calf", "Biera, winter 1 age 4"]
  expect tab.is_visible("Born to Aila and Biera")

  // In the three parts of a summer in the mire, Aila had 140, 50 and 50 g a week to spare, and
  // Biera 202, 106 and 85. Kid, who crowded it and was alone, had none.
  weights = tab.texts(css(".figures")).map(line => Text(line.cut_text(" · ").0))
  expect weights == ["960 g", "0 g", "1,572 g"]
  expect tab.texts(css(".figures"))[1] == "0 g · 0 points · 0 cm beam"
}

test "pairs come and go from the bench, and a fourth replaces the first" {
  tab = open_wall(two_winters())
  tab.click("Cuoika, winter 2")
  expect compared(tab) == ["Kid, winter 2 calf", "Biera, winter 1 age 4", "Cuoika, winter 2 age 5"]
  expect tab.count(css(".plaque[aria-pressed=true]")) == 3

  tab.click("With parents: Kid, winter 2")
  tab.click("With other years: Biera, winter 1")
  expect compared(tab) == ["Biera, winter 1 age 4", "Biera, winter 2 age 5"]

  tab.click("Biera, winter 1")
  tab.click("Put back Biera, winter 2")
  expect compared(tab).is_empty() and tab.is_visible("Pick a pair on the wall to bring it here.")
  expect tab.count(css(".plaque")) == 7
}

test "a quirk is listed in each later set, fainter, and not in the calf's" {
  var herd = Herd(2, [samples.member("Aila", :cow, :birch), samples.member("Biera", :bull, :fell)])
  for _ in 0..3 {
    pass_to_winter(edit herd)
    herd.set_companion(1, 0)
    herd.begin_spring()
  }

  [bump] = herd.members[0].animal.bumps else panic("this seed gives Aila one knock")
  line = "{bump.kind.label} on its {bump.side.name}, from year 1, at"
  tab = open_wall(herd)
  expect compared(tab).size == 3 and tab.texts(css(".quirks li")) == ["{line} 100%"]
  tab.click("With other years: Aila, winter 1")
  expect tab.texts(css(".quirks li")) == ["{line} 100%", "{line} 90%", "{line} 80%"]
}

// The color of a picture on the bench, at a joint of a pair's left beam. `shown` is all that's
// there.
fn color_on_beam(
  tab: BrowserTab,
  picture: Str,
  shown: [Rack],
  index: Size,
  joint: Size,
) -> TestColor {
  at = shown[index].left.limbs[0].joints[joint].at
  color_on_plaque(tab, picture, shown, :left, at)
}

fn first_sets(herd: Herd, animals: [Size]) -> List<Rack> {
  animals.filter_map(animal => plaque.rack_of(herd, Pair { animal, year: 1 }))
}

test "a card draws its own pair in its pasture's tint, and the replay winds it back" {
  herd = two_winters()
  tab = open_wall(herd)
  tab.click("Put back Aila, winter 1")
  tab.click("Put back Kid, winter 2")
  biera = first_sets(herd, [1])
  found = color_on_beam(tab, "article canvas", biera, 0, 22)
  expect found.a == 255 and (F64(found.g) - stain(Pasture.mire).green).abs() < 25.0

  tab.type("Replay their summers", "1")
  expect color_on_beam(tab, "article canvas", biera, 0, 22).a == 0
  expect color_on_beam(tab, "article canvas", biera, 0, 4).a == 255
}

test "the overlay has each pair in its card's color" {
  herd = two_winters()
  tab = open_wall(herd)
  tab.click("Put back Kid, winter 2")
  shown = first_sets(herd, [0, 1])

  // Biera's beam is the longer, so near its tip there's only his gold. At the base, Aila's blue
  // lightens it.
  tip = color_on_beam(tab, ".overlay canvas", shown, 1, shown[1].left.limbs[0].joints.size - 4)
  expect (tip.r, tip.g, tip.b) == (0xf0, 0xb8, 0x40)
  base = color_on_beam(tab, ".overlay canvas", shown, 1, 4)
  expect (base.r, base.g, base.b) == (0xf0, 0xb8, 0xe6)
}

test "a card counts the points of both antlers, and gives the longer beam" {
  herd = two_winters()
  left = Pair { animal: 1, year: 1 }.antler(herd, :left) else panic("Biera shed a pair")
  right = Pair { animal: 1, year: 1 }.antler(herd, :right) else panic("Biera shed a pair")

  // With no lick, a beam of G grams is 0.9 * G^0.76 cm long.
  beam = 0.9 * F64(max(left.branches[0].weight(), right.branches[0].weight())).pow(0.76)
  expect open_wall(herd).texts(css(".figures"))[2]
    == "1,572 g · {left.points() + right.points()} points · {beam.to_fixed(0)} cm beam"
}
