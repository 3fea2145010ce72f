// Keeping a copy of the herd in a file, and opening one.
import json
import random
import test_tabs { BrowserTab, TestFile, css, wait }
import ./pages {
  choose_file, choose_herd, download, first_visit, open_with, open_with_text, play_to_winter,
  question, rename, roster, saved_herd, say_yes, store_herd, store_text, stored_text, two_winters,
}
import ./rules/samples { Turn, first_herd, kept_for, take_turn, trio }
import ./rules/herd { Herd }
import ./saves { first_version, read_herd }
import ./screens { Screen }

with test_tabs

const unsaved = "Your latest changes aren’t saved."
const first_copy = "The copy is from year 5, and has 42 antlers on its wall."

fn herd_in(file: TestFile) -> Herd { read_herd(file.text()) else panic("it isn't a herd") }

test "a copy has the herd on the screen before the first step, and downloading saves nothing" {
  tab = first_visit()
  file = download(tab)
  expect file.name == "herd-year-5.json" and herd_in(file) == first_herd()
  expect tab.stored_keys(:local).is_empty() and tab.is_visible("Week 8 of 12")
}

test "a copy has all that was played while saves were failing" {
  set_time_limit(120s)
  tab = first_visit()
  tab.set_storage_full(true)
  play_to_winter(tab)
  expect herd_in(download(tab)).wall.sheds.size == 52
  expect tab.stored_keys(:local).is_empty() and tab.is_visible(unsaved)
}

test "a copy has the herd on the screen, and not one that another tab has just saved" {
  tab = open_with(two_winters())
  store_herd(tab, trio(), is_heard: false)
  file = download(tab)
  expect file.name == "herd-year-2.json" and herd_in(file) == two_winters()
  expect saved_herd(tab) == trio()
}

test "a first visit's herd can be taken to another browser, and grows the same antlers there" {
  set_time_limit(120s)
  home = first_visit()
  file = download(home)
  away = first_visit(browser: "phone")
  away.click("New herd…")
  away.click("Start over")
  choose_file(away, file.body)
  expect question(away) == "{first_copy} 42 antlers on the present wall would be lost."

  away.click("Open the copy")
  away.reload()
  expect roster(away) == ["Paju", "Ilta", "Ruska", "Hilla", "Routa"]
  expect away.is_visible("Week 8 of 12")
  for tab in [home, away] { play_to_winter(tab) }
  expect saved_herd(away).wall.sheds.size == 52 and saved_herd(away) == saved_herd(home)
}

// Each run takes seconds, so it draws a few herds. That every herd's text reads back is proved.
test "any herd's copy opens as just that herd, even if it couldn't be saved" {
  set_time_limit(120s)
  (seed, is_full) = (each(0..3), each(false, true))
  var rng = random.new(2 * seed + (if is_full { 1 } else { 0 }))
  var herd = trio(seed: u32.wrap(rng.next()))
  herd.rename(1, ["Download a copy", `Č"á\p🦌`, "null"][seed])
  for _ in 0..12 {
    (id, other) = (Size(rng.below(4)), Size(rng.below(4)))
    turns: List<Turn> = [
      :move(id, :birch),
      :lick(id, :salt),
      :pair(id, other),
      :release(id),
      :week,
      :winter,
      :year,
    ]
    take_turn(edit herd, turns[rng.below(turns.size)])
  }

  home = open_with(herd)
  home.set_storage_full(is_full)
  home.click("Ash")
  herd.set_lick(if herd.is_home(3) { 3 } else { herd.at_home()[0] }, :ash)

  away = first_visit(browser: "phone")
  choose_file(away, download(home).body)
  away.click("Open the copy")
  expect saved_herd(away) == herd
}

fn antlers_saved(tab: BrowserTab) -> Int { saved_herd(tab).wall.sheds.size }

test "an older copy says what it would cost, and only a yes pays it" {
  set_time_limit(120s)
  tab = first_visit()
  file = download(tab)
  play_to_winter(tab)
  rename(tab, "Paju", "Elle")
  winter = saved_herd(tab)

  choose_file(tab, file.body)
  expect question(tab) == "{first_copy} 10 antlers on the present wall would be lost."
  tab.click("Cancel")
  expect saved_herd(tab) == winter and antlers_saved(tab) == 52 and tab.is_visible("Winter")

  choose_file(tab, file.body)
  tab.click("Open the copy")
  expect antlers_saved(tab) == 42 and roster(tab)[0] == "Paju"
}

test "an antler is lost unless the copy has that very one under its label, whatever the names" {
  tab = open_with(kept_for(1))
  var renamed = kept_for(1)
  renamed.rename(0, "Elle")
  for (opened, expected) in [
    (renamed, "year 2, and has 6 antlers on its wall. No antler"),
    (kept_for(2), "year 3, and has 14 antlers on its wall. No antler"),
    (kept_for(1, is_salted: true), "year 2, and has 6 antlers on its wall. 2 antlers"),
    (kept_for(0), "year 1, and has 0 antlers on its wall. 6 antlers"),
  ] {
    choose_herd(tab, opened)
    expect question(tab) == "The copy is from {expected} on the present wall would be lost."
    tab.press("escape")
  }

  // Aila's left antler is a gram heavier in this one.
  (before, some(after)) = json.encode(kept_for(1)).cut_text(`"growth":[60,`) else panic("no beam")
  choose_file(tab, "{before}\"growth\":[61,{after}")
  expect question(tab).ends_with(" 1 antler on the present wall would be lost.")
}

test "a file that isn't a herd is refused in a sentence, and changes nothing" {
  tab = open_with(two_winters())
  good = download(tab).text()
  saved = stored_text(tab)
  picture: List<u8> = [0x89, 'P', 'N', 'G', 13, 10, 0x1a, 10, 0, 0, 0, 13, 0xff]
  refused: List<List<u8>> = [
    [],
    picture,
    good.bytes[..good.size / 2],
    good.replace(`"seed":1,`, `"seed":1,"note":"mine",`).bytes,
    good.replace(`"side":"right"`, `"side":"left"`).bytes,
  ]

  for contents in refused {
    choose_file(tab, contents)
    expect tab.has_text(css(".toast"), "That file couldn’t be read as a herd.")
    expect tab.count(css("dialog")) == 0 and stored_text(tab) == saved
    tab.click("Dismiss")
  }
}

test "a first-version save opens as a copy, and so does one that lacks an earlier pair" {
  whole = two_winters()
  pair = whole.wall.sheds[..2].map(shed => json.encode(shed) + ",").join("")
  tab = open_with(trio())
  for (text, antlers) in [(Text(first_version), 6), (json.encode(whole).replace(pair, ""), 12)] {
    choose_file(tab, text)
    tab.click("Open the copy")
    expect antlers_saved(tab) == antlers and saved_herd(tab) == read_herd(text)
  }
}

test "a yes is dropped if another tab has played to winter since the question" {
  set_time_limit(120s)
  tab = first_visit()
  choose_herd(tab, first_herd())
  expect question(tab) == "{first_copy} No antler on the present wall would be lost."
  play_to_winter(first_visit())
  tab.click("Open the copy")
  expect antlers_saved(tab) == 52 and tab.has_text(css(".toast"), "so that wasn’t done")
}

test "a first visit saves even a copy of the herd that it starts with" {
  tab = first_visit()
  choose_herd(tab, first_herd())
  tab.click("Open the copy")
  expect saved_herd(tab) == first_herd()
}

test "the question is about the latest save, even if this tab hadn't heard of it" {
  tab = open_with(trio())
  store_herd(tab, two_winters(), is_heard: false)
  choose_herd(tab, trio())
  expect question(tab).ends_with(" 14 antlers on the present wall would be lost.")
  tab.click("Open the copy")
  expect saved_herd(tab) == trio()
}

test "choosing a file pauses the summer, whatever comes of it" {
  set_time_limit(120s)
  answer = each("Dismiss", "Cancel", "Open the copy")
  tab = open_with(trio())
  tab.click("Let them grow")
  wait(1s)
  if answer == "Dismiss" { choose_file(tab, "") } else { choose_herd(tab, trio()) }
  wait(2s)
  tab.click(answer)
  wait(2s)
  expect saved_herd(tab).season == :summer(if answer == "Open the copy" { 0 } else { 1 })
  expect tab.is_visible("Let them grow")
}

test "a yes clears the comparison, and a no leaves it" {
  tab = open_with(two_winters())
  tab.click("The wall")
  suggested = tab.texts(css("article h3"))
  tab.click("Cuoika, winter 2")
  picked = tab.texts(css("article h3"))
  expect picked != suggested
  for (answer, compared) in [("Cancel", picked), ("Open the copy", suggested)] {
    choose_herd(tab, two_winters())
    tab.click(answer)
    expect tab.texts(css("article h3")) == compared
  }
}

test "a copy that can't be saved gets the usual warning, and the earlier save stays" {
  set_time_limit(120s)
  earlier = each(json.encode(trio()), "damaged", "x".repeat(3_200_000))
  tab = open_with_text(earlier)
  tab.set_storage_full(true)
  choose_herd(tab, two_winters())
  tab.click("Open the copy")
  expect tab.is_visible(unsaved) and tab.is_visible("Year 2")
  expect stored_text(tab) == earlier and tab.stored_keys(:local) == ["herd"]
  expect herd_in(download(tab)) == two_winters()

  // Once there's room, the next step saves it.
  tab.set_storage_full(false)
  tab.click("Wait for spring")
  expect not tab.is_visible(unsaved) and saved_herd(tab).year == 3
  expect tab.stored_keys(:local) == ["herd"]
}

test "a copy that's too large for what room is left doesn't cost the earlier save" {
  set_time_limit(120s)
  earlier = each(json.encode(trio()), "damaged")
  tab = open_with_text(earlier)
  tab.store(:local, "other", "x".repeat(5_200_000))
  choose_herd(tab, first_herd())
  tab.click("Open the copy")
  tab.click("One week")
  expect tab.is_visible(unsaved) and tab.is_visible("Week 9 of 12")
  expect stored_text(tab) == earlier

  tab.store(:local, "other", none)
  tab.click("One week")
  expect saved_herd(tab).season == :summer(9) and tab.stored_keys(:local) == ["herd"]
}

test "a copy that couldn't be saved doesn't write over what another tab saves next" {
  set_time_limit(120s)
  (earlier, next) = (each(json.encode(trio()), "damaged"), each(json.encode(kept_for(1)), "later"))
  tab = open_with_text(earlier)
  tab.set_storage_full(true)
  choose_herd(tab, first_herd())
  tab.click("Open the copy")
  tab.set_storage_full(false)
  store_text(tab, next)
  tab.click("One week")
  expect stored_text(tab) == next and tab.is_visible(unsaved)
}

test "a copy that couldn't be saved over an unreadable save can itself be replaced" {
  set_time_limit(120s)
  is_new_herd = each(false, true)
  tab = open_with_text("damaged")
  tab.set_storage_full(true)
  choose_herd(tab, two_winters())
  tab.click("Open the copy")
  tab.set_storage_full(false)
  if is_new_herd { tab.click("New herd…") } else { choose_herd(tab, first_herd()) }
  expect question(tab).ends_with(" The unreadable save will be erased.")
  say_yes(tab)
  expect saved_herd(tab).year == 5 and tab.stored_keys(:local) == ["herd"]
  expect tab.is_visible("Year 5") and not tab.is_visible(unsaved)
}

test "on a phone, the Tab key goes through the three buttons, and each is in full view" {
  set_time_limit(120s)
  tab = open_with(two_winters())
  tab.resize(360, 740)
  for screen in Screen.all {
    tab.click(screen.label)
    floor = if screen == :herd { tab.bounding_box(css(".take-back")).y } else { 740.0 }
    tab.focus("Download a copy")
    for label in ["Download a copy", "Open a copy…", "New herd…"] {
      box = tab.bounding_box(label)
      expect tab.is_focused(label) and box.height >= 32.0
      expect box.x >= 0.0 and box.x + box.width <= 360.0 and 0.0 <= box.y <= floor - box.height
      tab.press("tab")
    }
  }

  tab.press_in("Download a copy", "enter")
  expect tab.downloads().size == 1
}

test "a copy of an unsaved herd is saved when it's opened, once there's room" {
  tab = open_with(trio())
  tab.set_storage_full(true)
  tab.click("One week")
  file = download(tab)
  tab.set_storage_full(false)
  choose_file(tab, file.body)
  tab.click("Open the copy")
  expect saved_herd(tab).season == :summer(1) and not tab.is_visible(unsaved)
}
