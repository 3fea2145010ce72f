import test_tabs { BrowserTab, css }
import ../pages { first_visit, open_with, play_to_winter, roster, saved_herd, wait_for_spring }
import ../rules/samples { trio }

with test_tabs

test "the roster lists the herd, and picks whose portrait is shown" {
  tab = open_with(trio())
  expect roster(tab) == ["Aila", "Biera", "Cuoika"]
  expect tab.texts(css(".roster small"))[2] == "Cow, age 4, playful"
  expect tab.texts(css("h2")) == ["Aila"]
  tab.click("Biera")
  expect tab.texts(css("h2")) == ["Biera"]
}

fn let_go(tab: BrowserTab, name: Str) {
  for press in [name, "Let {name} go", "Let go"] { tab.click(press) }
}

test "another animal stands in for one that's let go, and the last one has to stay" {
  set_time_limit(120s)
  tab = first_visit()
  play_to_winter(tab)
  let_go(tab, "Ilta")
  expect tab.texts(css(".portrait h2")) == ["Paju"]
  tab.click("Take back")
  expect tab.texts(css(".portrait h2")) == ["Ilta"]

  for name in ["Paju", "Ilta", "Hilla", "Routa"] { let_go(tab, name) }
  expect roster(tab) == ["Ruska"] and not tab.is_visible("Let Ruska go")
  wait_for_spring(tab)
  expect roster(tab) == ["Ruska", "Loimu"]
  expect tab.texts(css(".roster small"))[1] == "Cow, age 3, playful"
  expect saved_herd(tab).wall.sheds.size == 52
}
