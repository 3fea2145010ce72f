import random
import test_tabs { BrowserTab, css }
import ../pages { first_visit, open_with, play_to_winter, saved_herd, store_herd, wait_for_spring }
import ../rules/care { Care, Name }
import ../rules/herd { Herd }
import ../rules/reindeer { Id, Parents }
import ../rules/samples {
  first_herd, ilta, member, paju, pass_to_winter, pass_year, routa, ruska, trio,
}

with test_tabs

const promise = "If they stay together, they’ll have a calf in spring."

test "a companion follows to the pasture, keeps its own lick, and can be sent away" {
  tab = open_with(trio())
  tab.click("Chalk")
  tab.type("Companion", "Biera (calm bull)")
  expect tab.is_visible(promise)
  tab.click("Biera")
  expect tab.is_checked("Sedge mire")
    and tab.is_checked("No lick")
    and tab.value("Companion") == "0"

  tab.click("Birch wood")
  tab.type("Companion", "Nobody")
  tab.click("Aila")
  expect tab.is_checked("Birch wood") and tab.is_checked("Chalk") and tab.value("Companion") == "-1"
}

test "the bars show each pasture's worth through the summer" {
  var herd = trio()
  for _ in 0..4 { herd.pass_week() }
  tab = open_with(herd)
  expect tab.bounding_boxes(css(".stain-mire i")).map(bar => bar.height) == [14.0, 5.0, 5.0]
  expect tab.bounding_boxes(css(".bars .now")).map(bar => bar.height) == [7.0, 5.0, 14.0, 12.0]
}

test "pairing Paju with Ruska changes no lick, and moves nobody but Ruska" {
  tab = first_visit()
  tab.click("Paju")
  tab.type("Companion", "Ruska (calm bull)")

  herd = saved_herd(tab)
  expect herd.at_home().map(id => (herd.members[id].name, herd.members[id].care)) == [
    ("Paju", Care { pasture: :fell, lick: :chalk, companion: 3 }),
    ("Ilta", Care { pasture: :birch, lick: :bare }),
    ("Ruska", Care { pasture: :fell, lick: :salt, companion: 0 }),
    ("Hilla", Care { pasture: :shore, lick: :chalk }),
    ("Routa", Care { pasture: :fell, lick: :ash }),
  ]
}

// What's said beside the Companion list about calves that there's no room for.
fn crowded_out(tab: BrowserTab) -> List<Text> { tab.texts(css(".companion p", showing: "no room")) }

test "the pair whose calf a new pair has taken the room of is named, until there's room for both" {
  set_time_limit(120s)
  tab = first_visit()
  tab.click("Paju")
  expect crowded_out(tab).is_empty()
  tab.type("Companion", "Routa (playful bull)")
  expect crowded_out(tab) == ["There’s no room for Ilta and Ruska’s calf."]

  play_to_winter(tab)
  for press in ["Hilla", "Let Hilla go", "Let go"] { tab.click(press) }
  expect crowded_out(tab).is_empty()
  wait_for_spring(tab)
  expect saved_herd(tab).members[6..].map(calf => (calf.name, calf.animal.nature.parents)) == [
    ("Kuura", Parents { mother: paju, father: routa }),
    ("Pihka", Parents { mother: ilta, father: ruska }),
  ]
}

// Whether spring would bring a cow a calf, if those in `leaving` were let go first.
fn would_calve(take herd: Herd, cow: Id, leaving: [Id]) -> Bool {
  pass_to_winter(edit herd)
  for id in leaving { herd.release(id) }
  herd.begin_spring()
  herd.is_nursing(cow)
}

test "whoever is picked, just the pairs are named that would have a calf if they were alone" {
  set_time_limit(5m)
  names: List<Name> = ["Aila", "Biera", "Cuoika", "Dure", "Elle", "Filpa"]
  var rng = random.new(1), counts = Set<Int>()
  tab = open_with(trio())
  for round in 0..16 {
    var herd = Herd(1, List.filled_by(6 - round % 3, id => {
      age = [1, 2, 4, 4, 4, 8, 8, 9][rng.below(8)]
      member(names[id], if id % 2 == 0 { :cow } else { :bull }, :fell, age: age)
    }))

    ids = herd.at_home()
    bulls = rng.sample(ids.filter(id => id % 2 == 1), ids.size / 2)
    for at, bull in bulls { herd.set_companion(2 * at, bull) }
    lost = ids.filter_map(cow => {
      bull = try herd.members[cow].care.companion
      others = ids.filter(id => id != cow and id != bull)
      is_lost = would_calve(herd, cow, others) and not would_calve(herd, cow, [])
      if is_lost { "There’s no room for {names[cow]} and {names[bull]}’s calf." } else { none }
    })

    counts.add(lost.size)
    store_herd(tab, herd)
    tab.reload()
    for id in ids {
      tab.click(names[id])
      expect crowded_out(tab) == lost
    }
  }

  expect [0, 1, 2].all(count => counts.has(count))
}

// All that's said of calves beside the Companion list, once an animal has been picked.
fn of_calves(tab: BrowserTab, name: Str) -> List<Text> {
  tab.click(name)
  tab.texts(css(".companion p", showing: "calf"))
}

test "a pair with no room is named and isn't promised a calf, until the other pair parts" {
  set_time_limit(120s)
  no_room = "There’s no room for Hilla and Routa’s calf."
  tab = first_visit()
  tab.click("Hilla")
  tab.type("Companion", "Routa (playful bull)")
  expect of_calves(tab, "Hilla") == [no_room] and of_calves(tab, "Routa") == [no_room]
  expect of_calves(tab, "Ilta") == [promise, no_room]
  expect tab.is_visible("In winter, you can let an animal go.")

  tab.type("Companion", "Nobody")
  expect crowded_out(tab).is_empty() and not tab.is_visible("In winter, you can let an animal go.")
  expect of_calves(tab, "Hilla") == [promise]
  tab.click("Ilta")
  tab.type("Companion", "Routa (playful bull)")
  expect of_calves(tab, "Ilta") == ["They’re too closely related to have a calf."]
}

test "a full herd has room for no calf, until a year in which one of it will leave" {
  set_time_limit(120s)
  var herd = first_herd()
  pass_year(edit herd)
  tab = open_with(herd)
  tab.click("Paju")
  tab.type("Companion", "Routa (playful bull)")
  expect of_calves(tab, "Paju")
    == ["There’s no room for Paju and Routa’s calf.", "There’s no room for Ilta and Ruska’s calf."]

  play_to_winter(tab)
  wait_for_spring(tab)
  expect tab.is_visible("Year 7") and saved_herd(tab).members.size == herd.members.size
  expect of_calves(tab, "Paju")
    == ["They won’t have a calf, since this is the last year for one of them."]
  expect of_calves(tab, "Ilta") == [promise]
}
