// Keeping a copy of the herd in a file, and opening one.
import json
import random
import test_tabs { BrowserTab, css, wait }
import ./pages {
  choose_file, choose_herd, download, first_visit, herd_in, open_with, play_to_winter, question,
  rename, roster, saved_herd, store_herd, stored_text, two_winters,
}
import ./rules/samples { first_herd, kept_for, steps_from, trio }
import ./rules/steps
import ./saves { first_version, read_herd }
import ./screens { Screen }

with test_tabs

const first_copy = "The copy is from year 5, and has 42 antlers on its wall."

test "a copy has the herd on the screen before the first step, and downloading saves nothing" {
  tab = first_visit()
  file = download(tab)
  expect file.name == "herd-year-5.json" and herd_in(file) == first_herd()
  expect tab.stored_keys(:local).is_empty() and tab.is_visible("Week 8 of 12")
}

test "a copy has the herd on the screen, and not one that another tab has just saved" {
  tab = open_with(two_winters())
  store_herd(tab, trio(), is_heard: false)
  file = download(tab)
  expect file.name == "herd-year-2.json" and herd_in(file) == two_winters()
  expect saved_herd(tab) == trio()
}

test "a first visit's herd can be taken to another browser, and grows the same antlers there" {
  set_time_limit(120s)
  home = first_visit()
  file = download(home)
  away = first_visit(browser: "phone")
  away.click("New herd…")
  away.click("Start over")
  choose_file(away, file.body)
  expect question(away) == "{first_copy} 42 antlers on the present wall would be lost."

  away.click("Open the copy")
  away.reload()
  expect roster(away) == ["Paju", "Ilta", "Ruska", "Hilla", "Routa"]
  expect away.is_visible("Week 8 of 12")
  for tab in [home, away] { play_to_winter(tab) }
  expect saved_herd(away).wall.sheds.size == 52 and saved_herd(away) == saved_herd(home)
}

// Each run takes seconds, so it draws a few herds. That every herd's text reads back is proved.
test "any herd's copy opens as just that herd, even if it couldn't be saved" {
  set_time_limit(120s)
  (seed, is_full) = (each(0..3), each(false, true))
  var rng = random.new(2 * seed + (if is_full { 1 } else { 0 }))
  var herd = trio(seed: u32.wrap(rng.next()))
  herd.rename(1, ["Download a copy", `Č"á\p🦌`, "null"][seed])
  draws = List.filled_by(16, _ => u32.wrap(rng.next()))
  for step in steps_from(draws, animals: 4) { steps.apply(edit herd, step) }

  home = open_with(herd)
  home.set_storage_full(is_full)
  home.click("Ash")
  herd.set_lick(if herd.is_home(3) { 3 } else { herd.at_home()[0] }, :ash)

  away = first_visit(browser: "phone")
  choose_file(away, download(home).body)
  away.click("Open the copy")
  expect saved_herd(away) == herd
}

fn antlers_saved(tab: BrowserTab) -> Int { saved_herd(tab).wall.sheds.size }

test "an older copy says what it would cost, and only a yes pays it" {
  set_time_limit(120s)
  tab = first_visit()
  file = download(tab)
  play_to_winter(tab)
  rename(tab, "Paju", "Elle")
  winter = saved_herd(tab)

  choose_file(tab, file.body)
  expect question(tab) == "{first_copy} 10 antlers on the present wall would be lost."
  tab.click("Cancel")
  expect saved_herd(tab) == winter and antlers_saved(tab) == 52 and tab.is_visible("Winter")

  choose_file(tab, file.body)
  tab.click("Open the copy")
  expect antlers_saved(tab) == 42 and roster(tab)[0] == "Paju"
}

test "an antler is lost unless the copy has that very one under its label, whatever the names" {
  tab = open_with(kept_for(1))
  var renamed = kept_for(1)
  renamed.rename(0, "Elle")
  for (opened, expected) in [
    (renamed, "year 2, and has 6 antlers on its wall. No antler"),
    (kept_for(2), "year 3, and has 14 antlers on its wall. No antler"),
    (kept_for(1, is_salted: true), "year 2, and has 6 antlers on its wall. 2 antlers"),
    (kept_for(0), "year 1, and has 0 antlers on its wall. 6 antlers"),
  ] {
    choose_herd(tab, opened)
    expect question(tab) == "The copy is from {expected} on the present wall would be lost."
    tab.press("escape")
  }

  // Aila's left antler is a gram heavier in this one.
  (before, some(after)) = json.encode(kept_for(1)).cut_text(`"growth":[60,`) else panic("no beam")
  choose_file(tab, "{before}\"growth\":[61,{after}")
  expect question(tab).ends_with(" 1 antler on the present wall would be lost.")
}

test "a file that isn't a herd is refused in a sentence, and changes nothing" {
  tab = open_with(two_winters())
  good = download(tab).text()
  saved = stored_text(tab)
  picture: List<u8> = [0x89, 'P', 'N', 'G', 13, 10, 0x1a, 10, 0, 0, 0, 13, 0xff]
  refused: List<List<u8>> = [
    [],
    picture,
    good.bytes[..good.size / 2],
    good.replace(`"seed":1,`, `"seed":1,"note":"mine",`).bytes,
    good.replace(`"side":"right"`, `"side":"left"`).bytes,
  ]

  for contents in refused {
    choose_file(tab, contents)
    expect tab.has_text(css(".toast"), "That file couldn’t be read as a herd.")
    expect tab.count(css("dialog")) == 0 and stored_text(tab) == saved
    tab.click("Dismiss")
  }
}

test "a first-version save opens as a copy, and so does one that lacks an earlier pair" {
  whole = two_winters()
  pair = whole.wall.sheds[..2].map(shed => json.encode(shed) + ",").join("")
  tab = open_with(trio())
  for (text, antlers) in [(Text(first_version), 6), (json.encode(whole).replace(pair, ""), 12)] {
    choose_file(tab, text)
    tab.click("Open the copy")
    expect antlers_saved(tab) == antlers and saved_herd(tab) == read_herd(text)
  }
}

test "a first visit saves even a copy of the herd that it starts with" {
  tab = first_visit()
  choose_herd(tab, first_herd())
  tab.click("Open the copy")
  expect saved_herd(tab) == first_herd()
}

test "choosing a file pauses the summer, whatever comes of it" {
  set_time_limit(120s)
  answer = each("Dismiss", "Cancel", "Open the copy")
  tab = open_with(trio())
  tab.click("Let them grow")
  wait(1s)
  if answer == "Dismiss" { choose_file(tab, "") } else { choose_herd(tab, trio()) }
  wait(2s)
  tab.click(answer)
  wait(2s)
  expect saved_herd(tab).season == :summer(if answer == "Open the copy" { 0 } else { 1 })
  expect tab.is_visible("Let them grow")
}

test "a yes clears the comparison, and a no leaves it" {
  tab = open_with(two_winters())
  tab.click("The wall")
  suggested = tab.texts(css("article h3"))
  tab.click("Cuoika, winter 2")
  picked = tab.texts(css("article h3"))
  expect picked != suggested
  for (answer, compared) in [("Cancel", picked), ("Open the copy", suggested)] {
    choose_herd(tab, two_winters())
    tab.click(answer)
    expect tab.texts(css("article h3")) == compared
  }
}

test "on a phone, the Tab key goes through the three buttons, and each is in full view" {
  set_time_limit(120s)
  tab = open_with(two_winters())
  tab.resize(360, 740)
  for screen in Screen.all {
    tab.click(screen.label)
    floor = if screen == :herd { tab.bounding_box(css(".take-back")).y } else { 740.0 }
    tab.focus("Download a copy")
    for label in ["Download a copy", "Open a copy…", "New herd…"] {
      box = tab.bounding_box(label)
      expect tab.is_focused(label) and box.height >= 32.0
      expect box.x >= 0.0 and box.x + box.width <= 360.0 and 0.0 <= box.y <= floor - box.height
      tab.press("tab")
    }
  }

  tab.press_in("Download a copy", "enter")
  expect tab.downloads().size == 1
}
