// Going through a list by keyboard.
import random
import test_tabs { BrowserTab, becomes_true, css }
import ../pages { first_visit, is_on, open_with, saved_herd, store_herd, weights }
import ../rules/grazing { Pasture }
import ../rules/herd { Herd }
import ../rules/samples { first_herd, paju, pass_summer, routa, trio }

with test_tabs

const not_yet = "Not chosen yet"
const first_weights: List<Text> = ["1,320 g", "1,400 g", "2,576 g", "1,360 g", "1,848 g"]

fn press_all(tab: BrowserTab, keys: Str) {
  for key in keys.words() { tab.press(key) }
}

fn at_pajus_companion() -> BrowserTab {
  tab = first_visit()
  tab.click("Paju")
  tab.focus("Companion")
  tab
}

fn paju_with_routa() -> Herd {
  var herd = first_herd()
  herd.set_companion(paju, routa)
  herd
}

test "reaching Routa by keys pairs only him with Paju, in one choice" {
  set_time_limit(120s)
  keys = each("down down down down tab", "r o tab")
  tab = at_pajus_companion()
  press_all(tab, keys)
  expect saved_herd(tab) == paju_with_routa()
  expect weights(tab) == ["1,570 g", "1,400 g", "2,576 g", "1,360 g", "1,948 g"]
  tab.click("Take back")
  expect weights(tab) == first_weights and tab.is_disabled("Take back")
}

test "going down a list and back up changes nothing" {
  entry = "Routa’s pasture in weeks 5–8"
  tab = at_pajus_companion()
  press_all(tab, "down down down down up up up up tab")
  tab.focus(entry)
  press_all(tab, "down down down up up up tab")
  expect tab.value(entry) == "" and weights(tab) == first_weights
  expect tab.is_disabled("Take back") and tab.stored_keys(:local).is_empty()
}

test "each companion that's chosen directly is a choice, and acts at once" {
  tab = at_pajus_companion()
  tab.type("Companion", "Ilta (pushy cow)")
  tab.type("Companion", "Routa (playful bull)")
  expect saved_herd(tab).members[paju].care.companion == routa
  expect is_on(tab, "Ilta", "High fell", "No lick") and tab.value("Companion") == "-1"
  expect is_on(tab, "Ruska", "Birch wood", "Salt") and tab.value("Companion") == "-1"
  for _ in 0..2 { tab.click("Take back") }
  expect weights(tab) == first_weights and tab.is_disabled("Take back")
}

const focused_list = ":is(select, input[type=radio]):focus"

// The words of the entry that the focused list shows.
fn on_show(tab: BrowserTab) -> Text {
  if tab.count(css("select:focus")) == 0 { return tab.name_of(css(":focus")) }
  tab.texts(css("select:focus option:checked")).join("")
}

// The Tab key finds the lists, so this covers any that's added to the screen.
test "in every list, keys choose just the entry that they end on, as choosing it directly does" {
  set_time_limit(5m)
  var rng = random.new(1), herd = trio(), lists = 0, choices = 0
  herd.set_companion(1, 2)
  tab = open_with(herd)
  tab.set_frame_rate(1)
  keys = ["down", "down", "down", "up", "right", "left", "home", "end", "b", "s"]
  tab.focus("Aila")
  while not tab.is_focused("Download a copy") {
    if tab.count(css(focused_list)) == 0 {
      tab.press("tab")
      continue
    }

    lists += 1
    (name, began) = (tab.name_of(css(":focus")), on_show(tab))
    is_select = tab.count(css("select:focus")) == 1
    for _ in 0..4 { tab.press(keys[rng.below(keys.size)]) }
    reached = on_show(tab)
    expect saved_herd(tab) == herd and tab.is_visible(not_yet) == (reached != began)
    tab.press("tab")
    if reached == began {
      expect saved_herd(tab) == herd and tab.is_disabled("Take back")
      continue
    }

    choices += 1
    by_keys = saved_herd(tab)
    tab.click("Take back")
    expect saved_herd(tab) == herd and tab.is_disabled("Take back")
    if is_select { tab.type(name, reached) } else { tab.click(reached) }
    expect saved_herd(tab) == by_keys and by_keys != herd
    tab.click("Take back")
    tab.press_in(if is_select { name } else { began }, "tab")
  }

  expect lists == 21 and 10 <= choices < lists
}

type Leaving = enter | tab_back | on_words | on_a_name | by_finger | on_an_animal | other_screen

test "however a list is left, the entry on show acts, for the animal that it was for" {
  set_time_limit(5m)
  leaving = each(Leaving.all)
  tab = at_pajus_companion()
  press_all(tab, "down down down down")
  expect tab.is_visible(not_yet) and tab.value("Companion") == "5" and weights(tab) == first_weights
  match leaving {
    :enter => tab.press("enter")
    :tab_back => tab.press("shift+tab")
    :on_words => tab.click(css("h1"))
    :on_a_name => tab.click("Hilla")
    :by_finger => tab.tap("Hilla")
    :on_an_animal => {
      tab.point_at(css(".range canvas"), 155.0, 200.0)
      tab.pointer_down()
      expect tab.texts(css(".portrait h2")) == ["Hilla"]
    }
    :other_screen => tab.click("The wall")
  }

  expect saved_herd(tab) == paju_with_routa() and not tab.is_visible(not_yet)
}

test "a pick from a list that a key has opened acts at once, even if it was waiting" {
  set_time_limit(120s)
  keys = each("space down down down down enter", "down down down down space enter")
  tab = at_pajus_companion()
  press_all(tab, keys)
  expect saved_herd(tab) == paju_with_routa() and not tab.is_visible(not_yet)
}

test "a waiting entry acts before the week that a press passes" {
  tab = at_pajus_companion()
  press_all(tab, "down down down down")
  tab.click("One week")
  var expected = paju_with_routa()
  expected.pass_week()
  expect saved_herd(tab) == expected
}

test "nothing grows from an entry that's passed while the summer runs, and Escape drops it" {
  set_time_limit(120s)
  list = each("Companion", "Birch wood", "Ruska’s lick in weeks 9–12")
  tab = first_visit()

  // A mouse could come to rest on a tooltip, which would take the Escape.
  tab.press_in("Let them grow", "enter")
  tab.press_in(list, "down")
  expect becomes_true(20s, () => tab.is_visible("Autumn")) and tab.is_visible(not_yet)
  press_all(tab, "escape tab")
  var untouched = first_herd()
  pass_summer(edit untouched)
  expect saved_herd(tab) == untouched and not tab.is_visible(not_yet)
}

test "a pointer's choice acts at once and alone, even if it's the entry that was waiting" {
  set_time_limit(120s)
  (label, pasture) = each(("Sedge mire", Pasture.mire), ("Birch wood", Pasture.birch))
  tab = at_pajus_companion()
  tab.press_in("High fell", "up")
  tab.click(label)
  var expected = first_herd()
  expected.move(paju, pasture)
  expect saved_herd(tab) == expected
  tab.click("Take back")
  expect saved_herd(tab) == first_herd() and tab.is_disabled("Take back")
}

test "ending on the entry that a plan already has doesn't make it act again" {
  var herd = trio()
  herd.plan_pasture(0, :early, :shore)
  herd.move(0, :birch)
  tab = open_with(herd)
  tab.focus("Aila’s pasture in weeks 1–4")
  press_all(tab, "down up tab")
  expect saved_herd(tab) == herd
}

test "a waiting entry doesn't act on a herd that another tab has put in this one's place" {
  tab = at_pajus_companion()
  tab.press("down")
  store_herd(tab, trio())
  expect becomes_true(2s, () => tab.is_visible("Year 1"))
  tab.click(css("h1"))
  expect saved_herd(tab) == trio() and not tab.is_visible(not_yet)
}

test "a press on Take back makes a waiting entry act, and then takes back just that" {
  tab = first_visit()
  for press in ["Chalk", "Paju"] { tab.click(press) }
  tab.focus("Companion")
  press_all(tab, "down down down down")
  tab.click("Take back")
  expect tab.value("Companion") == "-1" and tab.is_visible("Ruska’s change to chalk")
  expect weights(tab) == ["1,270 g", "1,400 g", "2,376 g", "1,310 g", "1,848 g"]
  expect is_on(tab, "Ruska", "Birch wood", "Chalk")
}
