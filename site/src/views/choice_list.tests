// Going through a list by keyboard.
import random
import test_tabs { BrowserTab, css }
import ../pages { first_visit, is_on, open_with, saved_herd, weights }
import ../rules/samples { first_herd, paju, routa, trio }

with test_tabs

const first_weights: List<Text> = ["1,320 g", "1,400 g", "2,576 g", "1,360 g", "1,848 g"]

fn press_all(tab: BrowserTab, keys: Str) {
  for key in keys.words() { tab.press(key) }
}

fn at_pajus_companion() -> BrowserTab {
  tab = first_visit()
  tab.click("Paju")
  tab.focus("Companion")
  tab
}

test "reaching Routa by keys pairs only him with Paju, in one choice" {
  set_time_limit(120s)
  keys = each("down down down down tab", "r o tab")
  tab = at_pajus_companion()
  press_all(tab, keys)
  var expected = first_herd()
  expected.set_companion(paju, routa)
  expect saved_herd(tab) == expected
  expect weights(tab) == ["1,570 g", "1,400 g", "2,576 g", "1,360 g", "1,948 g"]
  tab.click("Take back")
  expect weights(tab) == first_weights and tab.is_disabled("Take back")
}

test "going down a list and back up changes nothing" {
  entry = "Routa’s pasture in weeks 5–8"
  tab = at_pajus_companion()
  press_all(tab, "down down down down up up up up tab")
  tab.focus(entry)
  press_all(tab, "down down down up up up tab")
  expect tab.value(entry) == "" and weights(tab) == first_weights
  expect tab.is_disabled("Take back") and tab.stored_keys(:local).is_empty()
}

test "each companion that's chosen directly is a choice, and acts at once" {
  tab = at_pajus_companion()
  tab.type("Companion", "Ilta (pushy cow)")
  tab.type("Companion", "Routa (playful bull)")
  expect saved_herd(tab).members[paju].care.companion == routa
  expect is_on(tab, "Ilta", "High fell", "No lick") and tab.value("Companion") == "-1"
  expect is_on(tab, "Ruska", "Birch wood", "Salt") and tab.value("Companion") == "-1"
  for _ in 0..2 { tab.click("Take back") }
  expect weights(tab) == first_weights and tab.is_disabled("Take back")
}

const focused_list = ":is(select, input[type=radio]):focus"

// The words of the entry that the focused list shows.
fn on_show(tab: BrowserTab) -> Text {
  if tab.count(css("select:focus")) == 0 { return tab.name_of(css(":focus")) }
  tab.texts(css("select:focus option:checked")).join("")
}

// The Tab key finds the lists, so this covers any that's added to the screen.
test "in every list, keys choose just the entry that they end on, as choosing it directly does" {
  set_time_limit(5m)
  var rng = random.new(1), herd = trio(), lists = 0, choices = 0
  herd.set_companion(1, 2)
  tab = open_with(herd)
  tab.set_frame_rate(1)
  keys = ["down", "down", "down", "up", "right", "left", "home", "end", "b", "s"]
  tab.focus("Aila")
  while not tab.is_focused("Download a copy") {
    if tab.count(css(focused_list)) == 0 {
      tab.press("tab")
      continue
    }

    lists += 1
    (name, began) = (tab.name_of(css(":focus")), on_show(tab))
    is_select = tab.count(css("select:focus")) == 1
    for _ in 0..4 { tab.press(keys[rng.below(keys.size)]) }
    reached = on_show(tab)
    tab.press("tab")
    if reached == began {
      expect saved_herd(tab) == herd and tab.is_disabled("Take back")
      continue
    }

    choices += 1
    by_keys = saved_herd(tab)
    tab.click("Take back")
    expect saved_herd(tab) == herd and tab.is_disabled("Take back")
    if is_select { tab.type(name, reached) } else { tab.click(reached) }
    expect saved_herd(tab) == by_keys and by_keys != herd
    tab.click("Take back")
    tab.press_in(if is_select { name } else { began }, "tab")
  }

  expect lists == 21 and 10 <= choices < lists
}
