import json
import test_tabs { BrowserTab, becomes_true, css, wait }
import ../pages {
  choose_file, download, first_visit, is_on, open_with, play_to_winter, saved_herd, totals, weights,
}
import ../rules/plan { Entry, Plan }
import ../rules/samples { first_herd, ilta, paju, pass_to_winter, pass_year, ruska, trio }

with test_tabs

fn plan_shore_and_ash(tab: BrowserTab) {
  tab.type("Paju’s pasture in weeks 9–12", "Kelp shore")
  tab.type("Paju’s lick in weeks 9–12", "Ash")
}

test "a late plan waits for week 9, whose sums already show it" {
  tab = first_visit()
  expect tab.count(css(".entry select")) == 30 and tab.count(css(".entry .blank")) == 30
  plan_shore_and_ash(tab)
  expect is_on(tab, "Paju", "High fell", "Chalk")
  tab.click("One week")
  expect is_on(tab, "Paju", "Kelp shore", "Ash") and tab.texts(css(".spare dd")) == ["150 g"]
}

test "neither a reload nor a copy makes a plan act again, and both keep it" {
  set_time_limit(120s)
  tab = first_visit()
  plan_shore_and_ash(tab)
  tab.click("One week")
  tab.click("Paju")
  tab.click("High fell")
  tab.reload()
  expect is_on(tab, "Paju", "High fell", "Ash")
  expect tab.value("Paju’s pasture in weeks 9–12") == "shore"

  away = first_visit(browser: "phone")
  choose_file(away, download(tab).body)
  away.click("Open the copy")
  expect is_on(away, "Paju", "High fell", "Ash")
  expect away.value("Paju’s pasture in weeks 9–12") == "shore"
}

test "an overruled pasture is kept, and is marked until the companions part" {
  tab = first_visit()
  tab.type("Ruska’s pasture in weeks 9–12", "Kelp shore")
  expect tab.count(css(".overruled")) == 0
  tab.type("Ilta’s pasture in weeks 9–12", "High fell")
  expect tab.texts(css(".overruled")) == ["Overruled by Ilta"]
  expect tab.attribute(css("select.lost"), "aria-label") == "Ruska’s pasture in weeks 9–12"
  tab.type("Companion", "Nobody")
  expect tab.count(css(".overruled")) == 0 and tab.value("Ruska’s pasture in weeks 9–12") == "shore"
}

test "companions go to the elder's pasture together, each with its own lick" {
  tab = first_visit()
  tab.click("Hilla")
  tab.type("Companion", "Routa (playful bull)")
  tab.type("Hilla’s pasture in weeks 9–12", "Sedge mire")
  tab.type("Routa’s pasture in weeks 9–12", "Birch wood")
  tab.click("One week")
  expect is_on(tab, "Hilla", "Sedge mire", "Chalk") and is_on(tab, "Routa", "Sedge mire", "Ash")
  expect tab.value("Companion") == "4"
}

test "a plan for the part under way acts at once, and no lick is a choice and not a blank" {
  tab = first_visit()
  expect tab.texts(css(".plans th"))[1..4] == ["Weeks 1–4", "Weeks 5–8 · now", "Weeks 9–12"]
  tab.type("Hilla’s pasture in weeks 5–8", "Birch wood")
  expect is_on(tab, "Hilla", "Birch wood", "Chalk")
  tab.type("Hilla’s pasture in weeks 5–8", "Keep pasture")
  tab.type("Hilla’s pasture in weeks 1–4", "Sedge mire")
  tab.type("Hilla’s lick in weeks 5–8", "No lick")
  expect is_on(tab, "Hilla", "Birch wood", "No lick")
  expect saved_herd(tab).members[4].care.plan
    == Plan { early: Entry { pasture: :mire }, high: Entry { lick: :bare } }
}

test "a winter's plan waits for spring, as the hint says, and a calf gets a copy of it" {
  var herd = first_herd()
  pass_to_winter(edit herd)
  tab = open_with(herd)
  expect tab.is_visible(
    "What you choose now takes effect in spring, but gives way to a plan for weeks 1–4."
  )
  tab.type("Ilta’s pasture in weeks 1–4", "Sedge mire")
  tab.type("Ilta’s lick in weeks 1–4", "Salt")
  expect is_on(tab, "Ilta", "Birch wood", "No lick")

  tab.click("Wait for spring")
  for name in ["Ilta", "Ruska", "Kuura"] { expect is_on(tab, name, "Sedge mire", "Salt") }
  tab.type("Ilta’s pasture in weeks 1–4", "Keep pasture")
  tab.type("Ilta’s lick in weeks 1–4", "Keep lick")
  expect saved_herd(tab).members[ilta].care.plan == Plan {}
  expect tab.value("Kuura’s pasture in weeks 1–4") == "mire"
  expect tab.value("Kuura’s lick in weeks 1–4") == "salt"
}

test "a field keeps the focus while the summer runs on into the next part" {
  tab = first_visit()
  plan_shore_and_ash(tab)
  tab.click("Let them grow")
  tab.focus("Routa’s lick in weeks 9–12")
  wait(4s)
  expect saved_herd(tab).members[paju].care.pasture == :shore
  expect tab.is_focused("Routa’s lick in weeks 9–12")
}

test "on a phone, the Tab key goes through a plan, each field is in full view, and keys set it" {
  set_time_limit(120s)
  tab = open_with(trio())
  tab.resize(360, 740)
  floor = tab.bounding_box(css(".take-back")).y
  tab.focus("Biera’s pasture in weeks 1–4")
  for weeks in ["1–4", "5–8", "9–12"] {
    for field in ["pasture", "lick"] {
      label = "Biera’s {field} in weeks {weeks}"
      box = tab.bounding_box(label)
      expect tab.is_focused(label) and box.height >= 32.0 and box.width >= 95.0
      expect box.x >= 0.0 and box.x + box.width <= 360.0 and 0.0 <= box.y <= floor - box.height
      tab.press("down")
      tab.press("tab")
    }
  }

  first = Entry { pasture: :shore, lick: :bare }
  expect saved_herd(tab).members[1].care.plan == Plan { early: first, high: first, late: first }
}

// What a selector finds in one row of the table, counted from 1.
fn in_line(tab: BrowserTab, row: Int, selector: Str) -> List<Text> {
  tab.texts(css(".plans tbody tr:nth-of-type({row}) {selector}"))
}

test "the first summer's forecast is what hangs on the wall, and then it waits for spring" {
  set_time_limit(120s)
  tab = first_visit()
  expect totals(tab) == [
    "1,320 g 20 points 0%",
    "1,400 g 12 points 0%",
    "2,576 g 36 points 0%",
    "1,360 g 18 points 0%",
    "1,848 g 38 points 0%",
  ]
  expect in_line(tab, 1, ".gain .grams") == ["440 g", "520 g", "360 g"]
  expect tab.count(css(".barren, .stalls, .away")) == 0

  for _ in 0..5 { tab.click("One week") }
  expect tab.is_visible("Autumn") and tab.texts(css(".away")) == ["The forecast returns in spring."]
  play_to_winter(tab)
  expect tab.count(css(".away")) == 1 and tab.count(css(".gain, .pair, .knock")) == 0
  expect saved_herd(tab).wall.sheds[42..].chunks(2).map(pair => pair.sum(it => it.antler.weight()))
    == [1320, 1400, 2576, 1360, 1848]
}

test "the forecast follows a plan at once, and the running summer grows just that" {
  set_time_limit(120s)
  tab = first_visit()
  plan_shore_and_ash(tab)
  expect totals(tab)[0] == "1,560 g 26 points 8%" and weights(tab)[3..] == ["1,480 g", "1,728 g"]
  expect in_line(tab, 1, ".gain") == ["440 g", "520 g High fell", "600 g Kelp shore"]

  tab.click("Let them grow")
  expect becomes_true(20s, () => tab.is_visible("Autumn"))
  herd = saved_herd(tab)
  expect herd.at_home().map(id => herd.members[id].animal.weight())
    == [1560, 1400, 2576, 1480, 1728]
}

test "the forecast follows a companion's plan, a parting and a choice by hand" {
  tab = first_visit()
  tab.type("Ruska’s pasture in weeks 9–12", "Kelp shore")
  expect weights(tab)[1..4] == ["1,460 g", "2,656 g", "1,300 g"]
  expect in_line(tab, 2, ".gain .note") == ["Birch wood", "Kelp shore"]
  tab.type("Ilta’s pasture in weeks 9–12", "High fell")
  expect weights(tab)[1..3] == ["1,160 g", "2,264 g"]
  tab.type("Companion", "Nobody")
  expect weights(tab)[1..3] == ["1,120 g", "2,732 g"]

  // He has five weeks to go, and the salt was worth 60 g in each.
  tab.click("No lick")
  expect weights(tab)[2] == "2,432 g"
}

test "a calf that will grow nothing is noticed at once, even in a copy from before plans" {
  set_time_limit(120s)
  var herd = first_herd()
  pass_year(edit herd)
  earlier = json.encode(herd).replace(`,"plan":{"early":{},"high":{},"late":{}}`, "")
  expect not earlier.contains("plan")
  tab = first_visit()
  choose_file(tab, earlier)
  tab.click("Open the copy")
  expect saved_herd(tab) == herd
  expect tab.texts(css(".knock")) == ["0%", "72%", "84%", "22%", "0%", "72%"]
  expect weights(tab)[1] == "620 g" and totals(tab)[5] == "0 g 0 points 72%"

  warnings = ["1–4", "5–8", "9–12"].map(weeks => "No growth in weeks {weeks}")
  expect in_line(tab, 6, ".barren") == warnings and tab.count(css(".barren")) == 3
  expect tab.texts(css(".roster button:has(.stalls) strong")) == ["Kuura"]
  expect tab.attribute("Kuura", "data-tip") == warnings.join(". ") + "."
}

test "a warning names each barren part, and says so if the part has grown something already" {
  var herd = first_herd()
  pass_to_winter(edit herd)
  herd.plan_pasture(ilta, :early, :mire)
  herd.plan_lick(ilta, :early, :salt)
  herd.begin_spring()
  tab = open_with(herd)
  later: List<Text> = ["No growth in weeks 5–8", "No growth in weeks 9–12"]
  expect [1, 2, 5].map(row => weights(tab)[row]) == ["340 g", "1,344 g", "44 g"]
  expect tab.texts(css(".knock"))[2] == "39%"
  expect in_line(tab, 2, ".barren") == later and in_line(tab, 6, ".barren") == later

  tab.click("One week")
  tab.type("Kuura’s lick in weeks 1–4", "No lick")
  expect in_line(tab, 6, ".barren") == ["No more growth in weeks 1–4"] + later
}

test "looking at the forecast saves nothing" {
  tab = first_visit()
  for name in ["Paju", "Hilla"] { tab.click(name) }
  expect totals(tab).size == 5 and tab.stored_keys(:local).is_empty()
  expect download(tab).text() == json.encode(first_herd())
}

test "the plans never scroll sideways, even with the longest names, a mark and warnings" {
  set_time_limit(120s)
  var herd = first_herd()
  pass_year(edit herd)
  for id in herd.at_home() { herd.rename(id, "Wwwwwwwwwwwwwww{id}") }
  herd.plan_pasture(ilta, :late, :mire)
  herd.plan_pasture(ruska, :late, :shore)
  tab = open_with(herd)
  for width in [320, 360, 600, 700, 770, 900, 1010, 1200, 1440] {
    tab.resize(width, 800)
    expect not tab.overflows_horizontally(css("html"))
    expect not tab.overflows_horizontally(css(".plans"))
    expect tab.bounding_boxes(css(".entry select")).all(box => box.width >= 72.0)
  }
}
