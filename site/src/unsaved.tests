// Playing on after a save has failed.
import json
import random
import test_tabs { BrowserTab, css }
import ./pages {
  choose_file, choose_herd, date, download, first_visit, is_on, open_with, open_with_text,
  play_to_winter, saved_herd, say_yes, store_herd, store_text, stored_text, wait_for_spring,
}
import ./rules/herd { Herd }
import ./rules/samples { first_herd, trio }

with test_tabs

fn warning(tab: BrowserTab) -> Text { tab.texts(css(".unsaved p")).join("") }

fn blames_storage(tab: BrowserTab) -> Bool {
  warning(tab).contains("full or turned off") and not warning(tab).contains("tab")
}

fn blames_another_tab(tab: BrowserTab) -> Bool {
  said = warning(tab)
  said.contains("Another tab")
    and said.contains("Download a copy keeps this herd")
    and not said.contains("full")
}

test "once full storage has been cleared, the next step saves the herd on the screen" {
  set_time_limit(120s)
  tab = first_visit()
  tab.click("Chalk")
  tab.set_storage_full(true)
  play_to_winter(tab)
  expect blames_storage(tab)

  tab.set_storage_full(false)
  store_text(tab, none)
  wait_for_spring(tab)
  expect warning(tab) == ""
  for step in ["Kelp shore", "One week"] { tab.click(step) }
  tab.reload()
  expect date(tab) == "Year 6, Week 2 of 12"
  expect saved_herd(tab).wall.sheds.size == 52
}

test "a tab that leaves another's save alone gives that as its reason" {
  set_time_limit(120s)
  tab = first_visit()
  tab.click("Chalk")
  other = first_visit()
  tab.set_storage_full(true)
  for _ in 0..2 { tab.click("One week") }
  tab.set_storage_full(false)
  other.click("Kelp shore")
  theirs = saved_herd(other)
  tab.click("One week")
  expect tab.is_visible("Week 11 of 12") and saved_herd(tab) == theirs
  expect theirs.season == :summer(7) and blames_another_tab(tab)
}

// How a herd that isn't saved can come to be on the screen.
type Start = first_step | later_step | copy_over_herd | copy_over_unreadable | copy_over_other_tab

// Leaves the storage full, and returns the herd on the screen.
fn fail_to_save(tab: BrowserTab, start: Start) -> Herd {
  tab.set_storage_full(false)
  store_text(tab, match start {
    :first_step => none
    :copy_over_unreadable => Text("damaged")
    else => json.encode(trio())
  })

  tab.reload()
  tab.set_storage_full(true)
  if start is :first_step | :later_step | :copy_over_other_tab { tab.click("One week") }
  if start is :first_step | :later_step {
    var herd = if start == :first_step { first_herd() } else { trio() }
    herd.pass_week()
    return herd
  }

  if start == :copy_over_other_tab { store_herd(tab, trio(seed: 3)) }
  choose_herd(tab, trio(seed: 2))
  tab.click("Open the copy")
  trio(seed: 2)
}

type Mishap = nothing | cleared | other_herd | other_unreadable

test "whatever befalls the storage, a step saves just when it can, and the warning says why not" {
  set_time_limit(5m)
  start = each(Start.all)
  var rng = random.new(Int(start))
  tab = first_visit()
  for (first, second) in Mishap.all.flat_map(one => Mishap.all.map(other => (one, other))) {
    var shown = fail_to_save(tab, start), is_theirs = false
    for (mishap, is_full) in [(first, true), (second, false), (Mishap.cleared, false)] {
      if mishap != :nothing {
        saved: Text? = match mishap {
          :other_herd => json.encode(trio(seed: 4))
          :other_unreadable => Text("from a later version")
          else => none
        }

        is_heard = rng.chance(0.5)
        is_theirs = saved is not none
        store_text(tab, saved, is_heard: is_heard)
        if is_heard {
          expect if is_theirs { blames_another_tab(tab) } else { blames_storage(tab) }
        }
      }

      before = stored_text(tab)
      tab.set_storage_full(is_full)
      tab.click("One week")
      shown.pass_week()
      if not is_full and not is_theirs { break }
      expect stored_text(tab) == before
      expect if is_theirs { blames_another_tab(tab) } else { blames_storage(tab) }
    }

    expect saved_herd(tab) == shown and warning(tab) == "" and tab.stored_keys(:local) == ["herd"]
  }
}

test "taking back the one unsaved choice saves the herd too, once the storage has been cleared" {
  tab = open_with(trio())
  tab.set_storage_full(true)
  tab.click("Chalk")
  tab.set_storage_full(false)
  store_text(tab, none)
  tab.click("Take back")
  expect saved_herd(tab) == trio() and warning(tab) == ""
}

test "a tab that another has overtaken saves its herd by opening a copy of it" {
  set_time_limit(120s)
  tab = first_visit()
  tab.click("Chalk")
  other = first_visit()
  tab.set_storage_full(true)
  tab.click("One week")
  tab.set_storage_full(false)
  other.click("Kelp shore")
  expect blames_another_tab(tab)

  choose_file(tab, download(tab).body)
  say_yes(tab)
  expect warning(tab) == "" and date(other) == "Year 5, Week 9 of 12"
  expect is_on(other, "Ruska", "Birch wood", "Chalk") and other.is_disabled("Take back")
}

test "a new herd erases an unreadable save even if it can't be saved itself" {
  set_time_limit(120s)
  tab = open_with_text("damaged")
  tab.set_storage_full(true)
  tab.click("New herd…")
  say_yes(tab)
  expect date(tab) == "Year 5, Week 8 of 12" and blames_storage(tab) and stored_text(tab) is none

  tab.set_storage_full(false)
  tab.click("One week")
  expect warning(tab) == "" and tab.stored_keys(:local) == ["herd"]
  expect saved_herd(tab).season == :summer(8) and stored_text(tab) == download(tab).text()
}
