// A herd that couldn't be saved: the warning, and what steps, taking back and copies then do.
import json
import random
import test_tabs { BrowserTab, css, role }
import ./controls { Control, begin, finish, ready_for }
import ./pages {
  Replacement, ask_for, choose_file, choose_herd, date, download, first_visit, herd_in, is_on,
  open_with, open_with_text, play_to_winter, question, saved_herd, say_yes, store_herd, store_text,
  stored_text, two_winters, wait_for_spring,
}
import ./rules/herd { Herd }
import ./rules/samples { first_herd, kept_for, trio }
import ./stakes { expect_yes_to_spare, other_saves }

with test_tabs

const unsaved = "Your latest changes aren’t saved."

fn warning(tab: BrowserTab) -> Text { tab.texts(css(".unsaved p")).join("") }

fn blames_storage(tab: BrowserTab) -> Bool {
  warning(tab).contains("full or turned off") and not warning(tab).contains("tab")
}

fn blames_another_tab(tab: BrowserTab) -> Bool {
  said = warning(tab)
  said.contains("Another tab")
    and said.contains("Download a copy keeps this herd")
    and not said.contains("full")
}

test "the page doesn't say that the herd is saved while its weeks are being lost" {
  promise = "Your herd is saved in this browser."
  tab = open_with(trio())
  expect tab.has_text(css("footer"), promise)
  tab.set_storage_full(true)
  tab.click("One week")
  tab.click("One week")
  expect tab.count(role(:alert)) == 1 and not tab.has_text(css("footer"), promise)
}

test "whichever control's change isn't saved, there's a warning until it is" {
  set_time_limit(5m)
  control = each(Control.all)
  shown = ready_for(control, trio())
  tab = open_with(shown)
  tab.set_storage_full(true)
  tab.click("Chalk")
  finish(tab, control, begin(tab, control))
  expect saved_herd(tab) == shown
  expect tab.texts(css("[role=alert] strong")) == ["Your latest changes aren’t saved."]
  expect tab.count(css("[role=alert] button")) == 0

  tab.set_storage_full(false)
  tab.click("Sedge mire")
  tab.click("High fell")
  expect saved_herd(tab) != shown and tab.count(role(:alert)) == 0
}

test "once full storage has been cleared, the next step saves the herd on the screen" {
  set_time_limit(120s)
  tab = first_visit()
  tab.click("Chalk")
  tab.set_storage_full(true)
  play_to_winter(tab)
  expect blames_storage(tab)

  tab.set_storage_full(false)
  store_text(tab, none)
  wait_for_spring(tab)
  expect warning(tab) == ""
  for step in ["Kelp shore", "One week"] { tab.click(step) }
  tab.reload()
  expect date(tab) == "Year 6, Week 2 of 12"
  expect saved_herd(tab).wall.sheds.size == 52
}

test "a tab that leaves another's save alone gives that as its reason" {
  set_time_limit(120s)
  tab = first_visit()
  tab.click("Chalk")
  other = first_visit()
  tab.set_storage_full(true)
  for _ in 0..2 { tab.click("One week") }
  tab.set_storage_full(false)
  other.click("Kelp shore")
  theirs = saved_herd(other)
  tab.click("One week")
  expect tab.is_visible("Week 11 of 12") and saved_herd(tab) == theirs
  expect theirs.season == :summer(7) and blames_another_tab(tab)
}

// How a herd that isn't saved can come to be on the screen.
type Start = first_step | later_step | copy_over_herd | copy_over_unreadable | copy_over_other_tab

// Leaves the storage full, and returns the herd on the screen.
fn fail_to_save(tab: BrowserTab, start: Start) -> Herd {
  tab.set_storage_full(false)
  store_text(tab, match start {
    :first_step => none
    :copy_over_unreadable => Text("damaged")
    else => json.encode(trio())
  })

  tab.reload()
  tab.set_storage_full(true)
  if start is :first_step | :later_step | :copy_over_other_tab { tab.click("One week") }
  if start is :first_step | :later_step {
    var herd = if start == :first_step { first_herd() } else { trio() }
    herd.pass_week()
    return herd
  }

  if start == :copy_over_other_tab { store_herd(tab, trio(seed: 3)) }
  choose_herd(tab, trio(seed: 2))
  tab.click("Open the copy")
  trio(seed: 2)
}

type Mishap = nothing | cleared | other_herd | other_unreadable

test "whatever befalls the storage, a step saves just when it can, and the warning says why not" {
  set_time_limit(5m)
  start = each(Start.all)
  var rng = random.new(Int(start))
  tab = first_visit()
  for (first, second) in Mishap.all.flat_map(one => Mishap.all.map(other => (one, other))) {
    var shown = fail_to_save(tab, start), is_theirs = false
    for (mishap, is_full) in [(first, true), (second, false), (Mishap.cleared, false)] {
      if mishap != :nothing {
        saved: Text? = match mishap {
          :other_herd => json.encode(trio(seed: 4))
          :other_unreadable => Text("from a later version")
          else => none
        }

        is_heard = rng.chance(0.5)
        is_theirs = saved is not none
        store_text(tab, saved, is_heard: is_heard)
        if is_heard {
          expect if is_theirs { blames_another_tab(tab) } else { blames_storage(tab) }
        }
      }

      before = stored_text(tab)
      tab.set_storage_full(is_full)
      tab.click("One week")
      shown.pass_week()
      if not is_full and not is_theirs { break }
      expect stored_text(tab) == before
      expect if is_theirs { blames_another_tab(tab) } else { blames_storage(tab) }
    }

    expect saved_herd(tab) == shown and warning(tab) == "" and tab.stored_keys(:local) == ["herd"]
  }
}

test "choices that couldn't be saved can be taken back, and that's saved once there's room" {
  set_time_limit(120s)
  earlier = each(json.encode(kept_for(1)), "damaged")
  var expected = trio()
  tab = open_with_text(earlier)
  tab.set_storage_full(true)
  choose_herd(tab, expected)
  tab.click("Open the copy")
  for choice in ["Kelp shore", "Salt", "Ash", "Take back"] { tab.click(choice) }
  expect tab.is_checked("Salt") and stored_text(tab) == earlier
  expect tab.count(role(:alert)) == 1

  tab.set_storage_full(false)
  tab.click("Take back")
  expected.move(0, :shore)
  expect saved_herd(tab) == expected and tab.count(role(:alert)) == 0
  tab.click("Take back")
  expect saved_herd(tab) == trio()
}

test "a tab that couldn't save takes back its choices without writing over another tab's herd" {
  tab = open_with(trio())
  tab.set_storage_full(true)
  for choice in ["Chalk", "Ash"] { tab.click(choice) }
  tab.set_storage_full(false)
  store_herd(tab, two_winters())
  tab.click("Take back")
  expect tab.is_checked("Chalk") and saved_herd(tab) == two_winters()

  // With nothing left unsaved, it follows the other tab again.
  tab.click("Take back")
  expect tab.is_visible("Year 2") and saved_herd(tab) == two_winters()
}

test "taking back the one unsaved choice saves the herd too, once the storage has been cleared" {
  tab = open_with(trio())
  tab.set_storage_full(true)
  tab.click("Chalk")
  tab.set_storage_full(false)
  store_text(tab, none)
  tab.click("Take back")
  expect saved_herd(tab) == trio() and warning(tab) == ""
}

test "a copy has all that was played while saves were failing" {
  set_time_limit(120s)
  tab = first_visit()
  tab.set_storage_full(true)
  play_to_winter(tab)
  expect herd_in(download(tab)).wall.sheds.size == 52
  expect tab.stored_keys(:local).is_empty() and tab.is_visible(unsaved)
}

test "a copy of an unsaved herd is saved when it's opened, once there's room" {
  tab = open_with(trio())
  tab.set_storage_full(true)
  tab.click("One week")
  file = download(tab)
  tab.set_storage_full(false)
  choose_file(tab, file.body)
  tab.click("Open the copy")
  expect saved_herd(tab).season == :summer(1) and not tab.is_visible(unsaved)
}

test "a tab that another has overtaken saves its herd by opening a copy of it" {
  set_time_limit(120s)
  tab = first_visit()
  tab.click("Chalk")
  other = first_visit()
  tab.set_storage_full(true)
  tab.click("One week")
  tab.set_storage_full(false)
  other.click("Kelp shore")
  expect blames_another_tab(tab)

  choose_file(tab, download(tab).body)
  say_yes(tab)
  expect warning(tab) == "" and date(other) == "Year 5, Week 9 of 12"
  expect is_on(other, "Ruska", "Birch wood", "Chalk") and other.is_disabled("Take back")
}

test "a copy that can't be saved gets the usual warning, and the earlier save stays" {
  set_time_limit(120s)
  earlier = each(json.encode(trio()), "damaged", "x".repeat(3_200_000))
  tab = open_with_text(earlier)
  tab.set_storage_full(true)
  choose_herd(tab, two_winters())
  tab.click("Open the copy")
  expect tab.is_visible(unsaved) and tab.is_visible("Year 2")
  expect stored_text(tab) == earlier and tab.stored_keys(:local) == ["herd"]
  expect herd_in(download(tab)) == two_winters()

  // Once there's room, the next step saves it.
  tab.set_storage_full(false)
  tab.click("Wait for spring")
  expect not tab.is_visible(unsaved) and saved_herd(tab).year == 3
  expect tab.stored_keys(:local) == ["herd"]
}

test "a copy that's too large for what room is left doesn't cost the earlier save" {
  set_time_limit(120s)
  earlier = each(json.encode(trio()), "damaged")
  tab = open_with_text(earlier)
  tab.store(:local, "other", "x".repeat(5_200_000))
  choose_herd(tab, first_herd())
  tab.click("Open the copy")
  tab.click("One week")
  expect tab.is_visible(unsaved) and tab.is_visible("Week 9 of 12")
  expect stored_text(tab) == earlier

  tab.store(:local, "other", none)
  tab.click("One week")
  expect saved_herd(tab).season == :summer(9) and tab.stored_keys(:local) == ["herd"]
}

test "a copy that couldn't be saved doesn't write over what another tab saves next" {
  set_time_limit(120s)
  (earlier, next) = (each(json.encode(trio()), "damaged"), each(json.encode(kept_for(1)), "later"))
  tab = open_with_text(earlier)
  tab.set_storage_full(true)
  choose_herd(tab, first_herd())
  tab.click("Open the copy")
  tab.set_storage_full(false)
  store_text(tab, next)
  tab.click("One week")
  expect stored_text(tab) == next and tab.is_visible(unsaved)
}

test "a copy that couldn't be saved over an unreadable save can itself be replaced" {
  set_time_limit(120s)
  replacement = each(Replacement.all)
  tab = open_with_text("damaged")
  tab.set_storage_full(true)
  choose_herd(tab, two_winters())
  tab.click("Open the copy")
  tab.set_storage_full(false)
  ask_for(tab, replacement, first_herd())
  expect question(tab).ends_with(" The unreadable save will be erased.")
  say_yes(tab)
  expect saved_herd(tab).year == 5 and tab.stored_keys(:local) == ["herd"]
  expect tab.is_visible("Year 5") and not tab.is_visible(unsaved)
}

test "a new herd erases an unreadable save even if it can't be saved itself" {
  set_time_limit(120s)
  tab = open_with_text("damaged")
  tab.set_storage_full(true)
  tab.click("New herd…")
  say_yes(tab)
  expect date(tab) == "Year 5, Week 8 of 12" and blames_storage(tab) and stored_text(tab) is none

  tab.set_storage_full(false)
  tab.click("One week")
  expect warning(tab) == "" and tab.stored_keys(:local) == ["herd"]
  expect saved_herd(tab).season == :summer(8) and stored_text(tab) == download(tab).text()
}

// Puts `kept_for(1)` on the screen, unsaved, so that the tab stops taking in other tabs' saves.
fn fail_once(tab: BrowserTab) {
  store_herd(tab, kept_for(1))
  tab.reload()
  tab.set_storage_full(true)
  tab.click("Chalk")
  tab.set_storage_full(false)
}

test "a question tells of whatever the save has that the screen doesn't, and a yes then holds" {
  set_time_limit(5m)
  replacement = each(Replacement.all)
  tab = open_with(trio())
  for (saved, told) in other_saves() {
    fail_once(tab)
    store_text(tab, saved)
    ask_for(tab, replacement, trio())
    expect tab.has_text(css("dialog"), told)
    say_yes(tab)
    is_kept = stored_text(tab) == saved
    expect not is_kept and tab.stored_keys(:local) == ["herd"]
  }
}

test "in a tab that couldn't save, a yes erases nothing that was saved after its question" {
  set_time_limit(5m)
  replacement = each(Replacement.all)
  tab = open_with(trio())
  for (saved, _) in other_saves() {
    fail_once(tab)
    expect_yes_to_spare(tab, replacement, saved, true)
  }
}
