import test_tabs { BrowserTab, css, role, wait }
import ../pages { open_with, two_winters }
import ../rules/herd { Herd }
import ../rules/samples { member, pass_year, trio }

with test_tabs

fn sums(tab: BrowserTab) -> Text { tab.texts(css(".sums dt, .sums dd")).join(" ") }

test "each choice changes the week's sums, and the antlers gain what was left" {
  tab = open_with(trio())
  expect sums(tab)
    == "Grazing +240 g Its own body −100 g Fretting alone −20 g Left for the antlers 120 g"
  expect tab.is_visible("Chance of a knock this week: 0%")

  tab.click("Kelp shore")
  tab.click("Salt")
  tab.type("Companion", "Cuoika (playful cow)")
  expect sums(tab)
    == "Grazing +220 g Share of the lick +60 g Its own body −100 g Left for the antlers 180 g"
  expect tab.is_visible("Chance of a knock this week: 10%")
  expect tab.attribute(css(".needed"), "style") is some(style) and style.contains("35%")

  tab.click("One week")
  expect tab.texts(css(".measures dd")) == ["180 g", "2", "0"]
}

test "a nursing cow on thin grazing grows nothing, and the page says why" {
  var herd = two_winters()
  herd.begin_spring()
  herd.set_companion(0, none)
  tab = open_with(herd)
  tab.click("Aila")
  warning = "The body comes first, so nothing will grow. Try a lick or richer grazing."
  expect not tab.is_visible(warning)

  tab.click("High fell")
  expect sums(tab)
    == "Grazing +140 g Its own body −100 g Milk for her calf −60 g Fretting alone −20 g Left for the antlers 0 g"
  expect tab.is_visible(warning)
  tab.click("One week")
  expect tab.texts(css(".measures dd")) == ["0 g", "0", "0"]
}

test "the mire's mosquitoes are among the needs in high summer" {
  var herd = trio()
  for _ in 0..4 { herd.pass_week() }
  expect sums(open_with(herd)).contains("Mosquitoes −70 g")
}

test "last year's bump counts as a quirk, only for the animal that had it" {
  var herd = Herd(2, [member("Aila", :cow, :birch), member("Biera", :bull, :fell)])
  pass_year(edit herd)
  tab = open_with(herd)
  for (name, quirks) in [("Aila", "1"), ("Biera", "0")] {
    tab.click(name)
    expect tab.texts(css(".measures dd"))[2] == quirks
  }
}

test "the diary has a bar for each week's growth" {
  tab = open_with(trio())
  tab.click("One week")
  tab.click("Kelp shore")
  tab.click("One week")
  expect tab.attribute(css(".diary .stain-mire"), "data-tip") == "Week 1, Sedge mire: 120 g"
  expect tab.attribute(css(".diary .stain-shore"), "data-tip") == "Week 2, Kelp shore: 70 g"
  expect tab.bounding_boxes(css(".diary li"))[..3].map(bar => bar.height) == [14.0, 9.0, 2.0]
}

test "a week's figures in the diary can be read with only a keyboard" {
  var herd = trio()
  herd.pass_week()
  tab = open_with(herd)
  tab.focus("Companion")
  tab.press("tab")
  wait(1s)
  expect tab.texts(role(:tooltip)) == ["Week 1, Sedge mire: 120 g"]
}
