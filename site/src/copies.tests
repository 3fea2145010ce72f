// Keeping a copy of the herd in a file, and opening one.
import json
import test_tabs { BrowserTab, TestFile, css, open_tab }
import ./pages { choose_file, download, open_with, play_to_winter, saved_herd, two_winters }
import ./rules/care { Name }
import ./rules/samples { Turn, take_turn, trio }
import ./rules/founding
import ./rules/herd { Herd }
import ./saves { read_herd }

with test_tabs

const unsaved = "Your latest changes aren’t saved."

fn first_visit(browser: Str = "tab") -> BrowserTab {
  tab = open_tab("/", browser: browser)
  tab.set_frame_rate(2)
  tab
}

fn question(tab: BrowserTab) -> Text { tab.texts(css("dialog p")).join(" ") }

fn herd_in(file: TestFile) -> Herd { read_herd(file.text()) else panic("it isn't a herd") }

test "a copy has the herd on the screen before the first step, and downloading saves nothing" {
  tab = first_visit()
  file = download(tab)
  expect file.name == "herd-year-5.json" and herd_in(file) == founding.founded(36631)
  expect tab.stored_keys(:local).is_empty() and tab.is_visible("Week 8 of 12")
}

test "a copy has all that was played while saves were failing" {
  set_time_limit(120s)
  tab = first_visit()
  tab.set_storage_full(true)
  play_to_winter(tab)
  expect herd_in(download(tab)).wall.sheds.size == 52
  expect tab.stored_keys(:local).is_empty() and tab.is_visible(unsaved)
}

test "a copy has the herd on the screen, and not one that another tab has just saved" {
  tab = open_with(two_winters())
  tab.store(:local, "herd", json.encode(trio()), is_heard: false)
  file = download(tab)
  expect file.name == "herd-year-2.json" and herd_in(file) == two_winters()
  expect saved_herd(tab) == trio()
}

test "a first visit's herd can be taken to another browser, and grows the same antlers there" {
  set_time_limit(120s)
  home = first_visit()
  file = download(home)
  away = first_visit(browser: "phone")
  away.click("New herd…")
  away.click("Start over")
  choose_file(away, file.body)
  expect question(away)
    == "The copy is from year 5, and has 42 antlers on its wall. 42 antlers on the present wall would be lost."

  away.click("Open the copy")
  away.reload()
  expect away.texts(css(".roster strong")) == ["Paju", "Ilta", "Ruska", "Hilla", "Routa"]
  expect away.is_visible("Week 8 of 12")
  for tab in [home, away] { play_to_winter(tab) }
  expect saved_herd(away).wall.sheds.size == 52 and saved_herd(away) == saved_herd(home)
}

type Turns = List<Turn> where it.size <= 6

test "any herd's copy opens as just that herd, even if it couldn't be saved" (
  seed: u32,
  turns: Turns,
  name: Name,
  is_full: Bool,
) {
  set_time_limit(120s)
  var herd = trio(seed: seed)
  herd.rename(1, name)
  for turn in turns { take_turn(edit herd, turn) }
  home = open_with(herd)
  home.set_storage_full(is_full)
  home.click("Ash")
  herd.set_lick(if herd.is_home(3) { 3 } else { herd.at_home()[0] }, :ash)

  away = first_visit(browser: "phone")
  choose_file(away, download(home).body)
  away.click("Open the copy")
  expect saved_herd(away) == herd
}
