import test_tabs { BrowserTab, becomes_true, css }
import ../pages {
  choose_herd, first_visit, is_on, open_with, play_to_winter, question, rename, saved_herd, say_yes,
  store_herd, totals, wait_for_spring, weights,
}
import ../rules/care { Name }
import ../rules/samples { first_herd, paju, pass_summer, pass_to_winter, trio }

with test_tabs

// What the page says that it would take back. It names something just when the button is enabled.
fn named(tab: BrowserTab) -> Text? {
  said = tab.texts(css(".take-back p")).join("")
  is_empty = said.starts_with("None to take back.")
  expect tab.is_disabled("Take back") == is_empty
  if is_empty { none } else { said }
}

fn move_paju_to_the_shore(tab: BrowserTab) {
  tab.click("Paju")
  tab.click("Kelp shore")
}

test "a move is named and taken back, and one that changed nothing doesn't count" {
  tab = first_visit()
  expect named(tab) is none
  tab.click("Paju")
  tab.click("High fell")
  expect named(tab) is none

  sums = tab.texts(css(".sums dd"))
  tab.click("Kelp shore")
  expect totals(tab)[0] == "1,510 g 22 points 10%" and tab.texts(css(".sums dd")) != sums
  expect named(tab) == "Paju’s move to the Kelp shore"
  tab.click("Take back")
  expect tab.is_checked("High fell") and tab.texts(css(".sums dd")) == sums
  expect totals(tab)[0] == "1,320 g 20 points 0%" and named(tab) is none
}

test "one press puts back the pair that a new companion parted, and the animal that it moved" {
  tab = first_visit()
  tab.click("Hilla")
  tab.type("Companion", "Ruska (calm bull)")
  expect weights(tab)[1..4] == ["1,300 g", "2,732 g", "1,460 g"]
  expect named(tab) == "Hilla’s pairing with Ruska"
  tab.click("Take back")
  expect weights(tab)[1..4] == ["1,400 g", "2,576 g", "1,360 g"]
  expect tab.is_checked("Kelp shore") and tab.value("Companion") == "-1"
  expect is_on(tab, "Ruska", "Birch wood", "Salt") and tab.value("Companion") == "2"
}

test "a cleared entry comes back without moving anyone, and a plan goes with the move that it made" {
  entry = "Hilla’s pasture in weeks 5–8"
  tab = first_visit()
  tab.type(entry, "Birch wood")
  tab.type(entry, "Keep pasture")
  expect is_on(tab, "Hilla", "Birch wood", "Chalk") and weights(tab)[3] == "1,235 g"
  expect named(tab) == "Clearing Hilla’s planned pasture in weeks 5–8"
  tab.click("Take back")
  expect tab.value(entry) == "birch" and tab.is_checked("Birch wood")
  expect named(tab) == "Hilla’s plan for the Birch wood in weeks 5–8"
  tab.click("Take back")
  expect tab.value(entry) == "" and tab.is_checked("Kelp shore") and weights(tab)[3] == "1,360 g"
}

test "three choices go back newest first, and the same pairs grow as without them" {
  set_time_limit(120s)
  tab = first_visit()
  tab.click("Routa")
  tab.click("Salt")
  rename(tab, "Routa", "Tuisku")
  tab.click("Ruska")
  tab.click("Sedge mire")
  expect is_on(tab, "Ilta", "Sedge mire", "No lick")
  tab.click("Take back")
  expect tab.is_checked("Birch wood") and is_on(tab, "Ruska", "Birch wood", "Salt")
  expect is_on(tab, "Tuisku", "High fell", "Salt") and weights(tab)[4] == "1,698 g"
  expect named(tab) == "Routa’s renaming to Tuisku"
  tab.click("Take back")
  expect is_on(tab, "Routa", "High fell", "Salt") and named(tab) == "Routa’s change to salt"
  tab.click("Take back")
  expect tab.is_checked("Ash")

  play_to_winter(tab)
  expect saved_herd(tab).wall.sheds[42..].chunks(2).map(pair => pair.sum(it => it.antler.weight()))
    == [1320, 1400, 2576, 1360, 1848]
  var untouched = first_herd()
  pass_to_winter(edit untouched)
  expect saved_herd(tab) == untouched
}

test "of eleven choices, the last ten can be taken back" {
  set_time_limit(120s)
  tab = first_visit()
  for count in 0..11 {
    tab.click(if count % 2 == 0 { "Chalk" } else { "Ash" })
  }

  for _ in 0..10 { tab.click("Take back") }
  expect is_on(tab, "Ruska", "Birch wood", "Chalk") and named(tab) is none
}

test "an animal that was let go comes back to her companion, and has their calf" {
  set_time_limit(120s)
  tab = first_visit()
  play_to_winter(tab)
  tab.click("Ilta")
  tab.click("Let Ilta go")
  expect question(tab)
    == "That makes room for a calf. Its antlers stay on the wall. You can take this back, but spring or a reload makes it final."
  tab.click("Let go")
  expect tab.count(css(".roster button")) == 4 and named(tab) == "Letting Ilta go"
  tab.click("Take back")
  expect is_on(tab, "Ilta", "Birch wood", "No lick") and tab.value("Companion") == "3"

  wait_for_spring(tab)
  expect tab.has_text(css(".toast"), "Ilta has had a calf, Kuura.") and weights(tab)[1] == "620 g"
}

test "what's taken back is saved, and a reload forgets the choices" {
  set_time_limit(120s)
  tab = first_visit()
  move_paju_to_the_shore(tab)
  tab.click("Take back")
  tab.reload()
  expect is_on(tab, "Paju", "High fell", "Chalk")
  tab.click("Kelp shore")
  tab.reload()
  expect is_on(tab, "Paju", "Kelp shore", "Chalk") and named(tab) is none
}

test "a parting, no lick and a planned lick are named, and outlast a look at the wall" {
  tab = first_visit()
  tab.type("Companion", "Nobody")
  tab.click("No lick")
  tab.type("Paju’s lick in weeks 9–12", "Ash")
  tab.type("Paju’s lick in weeks 9–12", "Keep lick")
  tab.click("The wall")
  expect not tab.is_visible("Take back")
  tab.click("The herd")
  for choice in [
    "Clearing Paju’s planned lick in weeks 9–12",
    "Paju’s plan for ash in weeks 9–12",
    "Ruska’s change to no lick",
    "Ruska’s parting from Ilta",
  ] {
    expect named(tab) == choice
    tab.click("Take back")
  }

  expect saved_herd(tab) == first_herd()
}

test "a week settles a move, but not a later renaming, and taking that back keeps the week" {
  tab = first_visit()
  move_paju_to_the_shore(tab)
  rename(tab, "Routa", "Tuisku")
  tab.click("One week")
  expect named(tab) == "Routa’s renaming to Tuisku"
  tab.click("Take back")

  var expected = first_herd()
  expected.move(paju, :shore)
  expected.pass_week()
  expect saved_herd(tab) == expected and named(tab) is none
}

test "a running summer goes on through a press, which takes back none of its weeks" {
  set_time_limit(120s)
  tab = first_visit()
  tab.type("Paju’s lick in weeks 1–4", "Ash")
  tab.click("Let them grow")
  expect becomes_true(20s, () => tab.is_visible("Week 10 of 12"))
  tab.click("Take back")
  expect tab.is_visible("Week 10 of 12") and becomes_true(20s, () => tab.is_visible("Autumn"))

  var untouched = first_herd()
  pass_summer(edit untouched)
  expect saved_herd(tab) == untouched
}

test "the keyboard takes choices back, and then goes on to the plans" {
  tab = open_with(trio())
  tab.click("Kelp shore")
  tab.click("Salt")
  tab.focus("Companion")
  tab.press("tab")
  tab.press("enter")
  expect tab.is_focused("Take back") and named(tab) == "Aila’s move to the Kelp shore"
  tab.press("space")
  expect saved_herd(tab) == trio() and tab.is_focused(css(".take-back p"))
  tab.press("tab")
  expect tab.is_focused(css(".plans"))
}

test "the button and its words are in view from the pastures and the plans, and cover neither" {
  set_time_limit(120s)
  (width, height) = each((320, 640), (360, 740), (800, 600), (1280, 720))
  name: Name = "Wwwwwwwwwwwwwwww"
  var herd = first_herd()
  herd.rename(paju, name)
  tab = open_with(herd)
  tab.resize(width, height)
  floor = if width <= 760 { tab.bounding_box(css(".season-bar")).y } else { F64(height) }
  for control in ["Kelp shore", "Companion", "Routa’s lick in weeks 9–12", "Pick {name}"] {
    tab.type("{name}’s pasture in weeks 9–12", "Birch wood")
    tab.focus(control)
    (box, bar) = (tab.bounding_box(control), tab.bounding_box(css(".take-back")))
    expect box.y + box.height <= bar.y or box.y >= bar.y + bar.height
    for part in tab.bounding_boxes(css(".take-back > *")) {
      expect part.x >= 0.0 and part.x + part.width <= F64(width)
      expect part.y >= 0.0 and part.y + part.height <= floor
    }

    expect tab.bounding_box("Take back").height >= 32.0

    // The page doesn't jump as the focus moves. A row above may get shorter, by a part of a pixel
    // more than the browser makes up for.
    tab.click("Take back")
    expect named(tab) is none and (tab.bounding_box(control).y - box.y).abs() < 1.0
  }
}

table Ending | words: Str {
  week       | "A week"
  spring     | "spring"
  reload     | "a reload"
  other_tab  | "another tab"
  copied     | "a copy"
  new_herd   | "a new herd"
}

test "whatever has made a choice final is among the reasons that the page gives" {
  set_time_limit(120s)
  ending = each(Ending.all)
  var herd = trio()
  if ending == :spring { pass_to_winter(edit herd) }
  tab = open_with(herd)
  tab.click("Chalk")
  expect named(tab) == "Aila’s change to chalk"
  match ending {
    :week => tab.click("One week")
    :spring => wait_for_spring(tab)
    :reload => tab.reload()
    :other_tab => store_herd(tab, herd)
    :copied => choose_herd(tab, herd)
    :new_herd => tab.click("New herd…")
  }

  if ending is :copied | :new_herd { say_yes(tab) }
  expect named(tab) is none and tab.has_text(css(".take-back p"), ending.words)
}
