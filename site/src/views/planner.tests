import json
import test_tabs { BrowserTab, css, wait }
import ../pages { choose_file, download, first_visit, open_with, saved_herd }
import ../rules/plan { Entry, Plan }
import ../rules/samples { first_herd, ilta, paju, take_turn, trio }

with test_tabs

fn is_on(tab: BrowserTab, name: Str, pasture: Str, lick: Str) -> Bool {
  tab.click(name)
  tab.is_checked(pasture) and tab.is_checked(lick)
}

fn plan_shore_and_ash(tab: BrowserTab) {
  tab.type("Paju’s pasture in weeks 9–12", "Kelp shore")
  tab.type("Paju’s lick in weeks 9–12", "Ash")
}

test "a late plan waits for week 9, whose sums already show it" {
  tab = first_visit()
  expect tab.count(css(".entry select")) == 30 and tab.count(css(".entry .blank")) == 30
  plan_shore_and_ash(tab)
  expect is_on(tab, "Paju", "High fell", "Chalk")
  tab.click("One week")
  expect is_on(tab, "Paju", "Kelp shore", "Ash") and tab.texts(css(".spare dd")) == ["150 g"]
}

test "neither a reload nor a copy makes a plan act again, and both keep it" {
  set_time_limit(120s)
  tab = first_visit()
  plan_shore_and_ash(tab)
  tab.click("One week")
  tab.click("Paju")
  tab.click("High fell")
  tab.reload()
  expect is_on(tab, "Paju", "High fell", "Ash")
  expect tab.value("Paju’s pasture in weeks 9–12") == "shore"

  away = first_visit(browser: "phone")
  choose_file(away, download(tab).body)
  away.click("Open the copy")
  expect is_on(away, "Paju", "High fell", "Ash")
  expect away.value("Paju’s pasture in weeks 9–12") == "shore"
}

test "an overruled pasture is kept, and is marked until the companions part" {
  tab = first_visit()
  tab.type("Ruska’s pasture in weeks 9–12", "Kelp shore")
  expect tab.count(css(".overruled")) == 0
  tab.type("Ilta’s pasture in weeks 9–12", "High fell")
  expect tab.texts(css(".overruled")) == ["Overruled by Ilta"]
  expect tab.attribute(css("select.lost"), "aria-label") == "Ruska’s pasture in weeks 9–12"
  tab.type("Companion", "Nobody")
  expect tab.count(css(".overruled")) == 0 and tab.value("Ruska’s pasture in weeks 9–12") == "shore"
}

test "companions go to the elder's pasture together, each with its own lick" {
  tab = first_visit()
  tab.click("Hilla")
  tab.type("Companion", "Routa (playful bull)")
  tab.type("Hilla’s pasture in weeks 9–12", "Sedge mire")
  tab.type("Routa’s pasture in weeks 9–12", "Birch wood")
  tab.click("One week")
  expect is_on(tab, "Hilla", "Sedge mire", "Chalk") and is_on(tab, "Routa", "Sedge mire", "Ash")
  expect tab.value("Companion") == "4"
}

test "a plan for the part under way acts at once, and no lick is a choice and not a blank" {
  tab = first_visit()
  expect tab.texts(css(".plans th"))[1..4] == ["Weeks 1–4", "Weeks 5–8 · now", "Weeks 9–12"]
  tab.type("Hilla’s pasture in weeks 5–8", "Birch wood")
  expect is_on(tab, "Hilla", "Birch wood", "Chalk")
  tab.type("Hilla’s pasture in weeks 5–8", "Keep pasture")
  tab.type("Hilla’s pasture in weeks 1–4", "Sedge mire")
  tab.type("Hilla’s lick in weeks 5–8", "No lick")
  expect is_on(tab, "Hilla", "Birch wood", "No lick")
  expect saved_herd(tab).members[4].care.plan
    == Plan { early: Entry { pasture: :mire }, high: Entry { lick: :bare } }
}

test "a winter's plan waits for spring, as the hint says, and a calf gets a copy of it" {
  var herd = first_herd()
  take_turn(edit herd, :winter)
  tab = open_with(herd)
  expect tab.is_visible(
    "What you choose now takes effect in spring, but gives way to a plan for weeks 1–4."
  )
  tab.type("Ilta’s pasture in weeks 1–4", "Sedge mire")
  tab.type("Ilta’s lick in weeks 1–4", "Salt")
  expect is_on(tab, "Ilta", "Birch wood", "No lick")

  tab.click("Wait for spring")
  for name in ["Ilta", "Ruska", "Kuura"] { expect is_on(tab, name, "Sedge mire", "Salt") }
  tab.type("Ilta’s pasture in weeks 1–4", "Keep pasture")
  tab.type("Ilta’s lick in weeks 1–4", "Keep lick")
  expect saved_herd(tab).members[ilta].care.plan == Plan {}
  expect tab.value("Kuura’s pasture in weeks 1–4") == "mire"
  expect tab.value("Kuura’s lick in weeks 1–4") == "salt"
}

test "two tabs' edits of one entry are both kept, and one made for an earlier week is dropped" {
  var both = trio()
  tab = open_with(both)
  both.plan_lick(0, :late, :salt)
  tab.store(:local, "herd", json.encode(both), is_heard: false)
  tab.type("Aila’s pasture in weeks 9–12", "Kelp shore")
  both.plan_pasture(0, :late, :shore)
  expect saved_herd(tab) == both and tab.value("Aila’s lick in weeks 9–12") == "salt"

  both.pass_week()
  tab.store(:local, "herd", json.encode(both), is_heard: false)
  tab.type("Aila’s pasture in weeks 9–12", "High fell")
  expect saved_herd(tab) == both and tab.has_text(css(".toast"), "so that wasn’t done")
  expect tab.value("Aila’s pasture in weeks 9–12") == "shore"
}

test "a field keeps the focus while the summer runs on into the next part" {
  tab = first_visit()
  plan_shore_and_ash(tab)
  tab.click("Let them grow")
  tab.focus("Routa’s lick in weeks 9–12")
  wait(4s)
  expect saved_herd(tab).members[paju].care.pasture == :shore
  expect tab.is_focused("Routa’s lick in weeks 9–12")
}

test "on a phone, the Tab key goes through a plan, each field is in full view, and keys set it" {
  set_time_limit(120s)
  tab = open_with(trio())
  tab.resize(360, 740)
  floor = tab.bounding_box(css(".season-bar")).y
  tab.focus("Biera’s pasture in weeks 1–4")
  for weeks in ["1–4", "5–8", "9–12"] {
    for field in ["pasture", "lick"] {
      label = "Biera’s {field} in weeks {weeks}"
      box = tab.bounding_box(label)
      expect tab.is_focused(label) and box.height >= 32.0 and box.width >= 95.0
      expect box.x >= 0.0 and box.x + box.width <= 360.0 and 0.0 <= box.y <= floor - box.height
      tab.press("down")
      tab.press("tab")
    }
  }

  first = Entry { pasture: :shore, lick: :bare }
  expect saved_herd(tab).members[1].care.plan == Plan { early: first, high: first, late: first }
}
