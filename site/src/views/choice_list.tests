// Going through a list by keyboard.
import test_tabs { BrowserTab, css }
import ../pages { first_visit, is_on, saved_herd, weights }
import ../rules/samples { first_herd, paju, routa }

with test_tabs

const first_weights: List<Text> = ["1,320 g", "1,400 g", "2,576 g", "1,360 g", "1,848 g"]

fn press_all(tab: BrowserTab, keys: Str) {
  for key in keys.words() { tab.press(key) }
}

fn at_pajus_companion() -> BrowserTab {
  tab = first_visit()
  tab.click("Paju")
  tab.focus("Companion")
  tab
}

test "reaching Routa by keys pairs only him with Paju, in one choice" {
  set_time_limit(120s)
  keys = each("down down down down tab", "r o tab")
  tab = at_pajus_companion()
  press_all(tab, keys)
  var expected = first_herd()
  expected.set_companion(paju, routa)
  expect saved_herd(tab) == expected
  expect weights(tab) == ["1,570 g", "1,400 g", "2,576 g", "1,360 g", "1,948 g"]
  tab.click("Take back")
  expect weights(tab) == first_weights and tab.is_disabled("Take back")
}

test "going down a list and back up changes nothing" {
  entry = "Routa’s pasture in weeks 5–8"
  tab = at_pajus_companion()
  press_all(tab, "down down down down up up up up tab")
  tab.focus(entry)
  press_all(tab, "down down down up up up tab")
  expect tab.value(entry) == "" and weights(tab) == first_weights
  expect tab.is_disabled("Take back") and tab.stored_keys(:local).is_empty()
}

test "each companion that's chosen directly is a choice, and acts at once" {
  tab = at_pajus_companion()
  tab.type("Companion", "Ilta (pushy cow)")
  tab.type("Companion", "Routa (playful bull)")
  expect saved_herd(tab).members[paju].care.companion == routa
  expect is_on(tab, "Ilta", "High fell", "No lick") and tab.value("Companion") == "-1"
  expect is_on(tab, "Ruska", "Birch wood", "Salt") and tab.value("Companion") == "-1"
  for _ in 0..2 { tab.click("Take back") }
  expect weights(tab) == first_weights and tab.is_disabled("Take back")
}
