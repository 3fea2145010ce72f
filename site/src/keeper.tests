// Each control takes its own step, on the herd that was on the screen, whatever other tabs save.
import json
import test_tabs { css, open_tab, wait }
import ./controls { Control, begin, finish, ready_for }
import ./pages {
  Replacement, ask_for, date, open_with, saved_herd, store_herd, store_text, stored_text,
  two_winters, type_name,
}
import ./rules/grazing { Lick }
import ./rules/herd { Herd }
import ./rules/samples { kept_for, pass_summer, pass_to_winter, pass_year, trio }

with test_tabs

// A herd that another tab has started, and has brought to its first winter.
fn other_herd() -> Herd {
  var other = founding.founded(5)
  pass_to_winter(edit other)
  other
}

test "a yes to letting an animal go doesn't send off one from another herd" {
  tab = open_with(two_winters())
  tab.click("Let Kid go")
  store_herd(tab, other_herd())
  wait(400ms)
  tab.click("Let go")
  expect saved_herd(tab).at_home() == other_herd().at_home() and tab.is_visible(out_of_date)
}

test "spring doesn't look for an old herd's animals in a new one" {
  var long_kept = trio()
  for _ in 0..20 { pass_year(edit long_kept) }
  pass_to_winter(edit long_kept)
  tab = open_with(long_kept)
  store_herd(tab, founding.founded(5), is_heard: false)
  tab.click("Wait for spring")
  expect tab.is_visible("Year 5")
}

test "a tab that's a year behind doesn't end a winter that it hasn't shown" {
  var later = two_winters()
  tab = open_with(later)
  later.begin_spring()
  pass_to_winter(edit later)
  store_herd(tab, later, is_heard: false)
  tab.click("Wait for spring")
  expect saved_herd(tab) == later and tab.is_visible("Year 3")
}

test "a choice made in another tab in the same week is kept along with this one's" {
  var both = trio()
  tab = open_with(both)
  both.set_lick(1, :salt)
  store_herd(tab, both, is_heard: false)
  tab.click("Kelp shore")
  both.move(0, :shore)
  expect saved_herd(tab) == both
}

test "two tabs that run the summer at once pass each week once" {
  set_time_limit(120s)
  var alone = trio()
  for _ in 0..6 { alone.pass_week() }
  tabs = [open_with(alone), open_tab("/")]
  for tab in tabs {
    tab.set_frame_rate(5)
    tab.click("Let them grow")
  }

  wait(14s)
  pass_summer(edit alone)
  expect saved_herd(tabs[0]) == alone
  for tab in tabs { expect tab.is_visible("Autumn") }
}

test "two tabs can't give one name to two animals" {
  var renamed = trio()
  tab = open_with(renamed)
  type_name(tab, "Aila", "Elle")
  renamed.rename(1, "Elle")
  store_herd(tab, renamed, is_heard: false)
  tab.click("Save")
  expect saved_herd(tab).members.map(it => it.name) == ["Aila", "Elle", "Cuoika"]
}

// A herd in its second summer, whose animal 3 is Aila's calf, or else Cuoika's.
fn with_calf_of(mother: Id) -> Herd {
  var kept = trio()
  pass_to_winter(edit kept)
  kept.set_companion(mother, 1)
  kept.begin_spring()
  kept
}

test "a step isn't taken on a copy that has the same seed and date, but other antlers or animals" {
  set_time_limit(120s)
  (shown, opened) =
    each((kept_for(1), kept_for(1, is_salted: true)), (with_calf_of(0), with_calf_of(2)))
  expect shown.at_home() == opened.at_home()
  tab = open_with(shown)
  store_herd(tab, opened, is_heard: false)
  tab.click("Ash")
  expect saved_herd(tab) == opened and tab.is_visible(out_of_date)
}

test "a running summer stops at a copy that another tab opens, but not at that tab's steps" {
  set_time_limit(120s)
  var ahead = with_calf_of(0)
  for _ in 0..2 { ahead.pass_week() }
  var other_calf = with_calf_of(2)
  for _ in 0..2 { other_calf.pass_week() }
  (opened, goes_on) =
    each((ahead, true), (with_calf_of(0), false), (other_calf, false), (trio(), false))
  tab = open_with(with_calf_of(0))
  tab.click("Let them grow")
  wait(1s)
  store_herd(tab, opened)
  wait(4s)
  expect tab.is_visible("Pause") == goes_on and (saved_herd(tab) != opened) == goes_on
}

test "a control changes the herd that was on the screen, and no other" {
  set_time_limit(5m)
  control = each(Control.all)
  shown = ready_for(control, trio(seed: 1))
  for saved in [shown, ready_for(control, trio(seed: 2))] {
    tab = open_with(shown)
    last = begin(tab, control)
    store_herd(tab, saved, is_heard: false)
    finish(tab, control, last)
    is_changed = saved_herd(tab) != saved
    expect is_changed == (saved == shown)
    tab.close()
  }
}

test "a choice on the page takes its own step, and no other" {
  set_time_limit(120s)
  var expected = ready_for(:release, trio())
  expected.set_companion(0, 2)
  for id, lick in [Lick.salt, :chalk, :salt] { expected.set_lick(id, lick) }
  tab = open_with(expected)
  choices: List<(Control, Choice)> = [
    (:pasture, :move(0, :shore)),
    (:lick, :set_lick(0, :ash)),
    (:planned_pasture, :plan_pasture(0, :high, :birch)),
    (:planned_lick, :plan_lick(0, :late, :salt)),
    (:rename, :rename(0, "Elle")),
    (:companion, :set_companion(0, 1)),
  ]

  for (control, choice) in choices {
    finish(tab, control, begin(tab, control))
    steps.apply(edit expected, :choice(choice))
    expect saved_herd(tab) == expected
  }
}

test "taking back doesn't erase what another tab has saved, even if this one hadn't heard of it" {
  set_time_limit(120s)
  var moved = trio()
  moved.move(0, :shore)
  var salted = copy moved, later = copy moved
  salted.set_lick(1, :salt)
  later.pass_week()
  theirs = each(json.encode(salted), json.encode(later), json.encode(other_herd()), Text("damaged"))
  tab = open_with(trio())
  tab.click("Kelp shore")
  store_text(tab, theirs, is_heard: false)
  tab.click("Take back")
  expect stored_text(tab) == theirs and tab.is_visible(out_of_date)
  expect tab.count(css(".take-back button:enabled")) == 0
}

test "of two tabs, each takes back only its own choices, and only those since the other's" {
  set_time_limit(120s)
  var expected = trio()
  (tab, other) = (open_with(expected), open_tab("/"))
  other.set_frame_rate(5)
  tab.click("Kelp shore")
  other.click("Salt")
  wait(400ms)
  expect tab.is_disabled("Take back") and other.is_visible("Aila’s change to salt")

  tab.click("Birch wood")
  tab.click("Take back")
  expected.move(0, :shore)
  expected.set_lick(0, :salt)
  expect saved_herd(tab) == expected and tab.is_disabled("Take back")
}

test "a new herd or a copy forgets the choices, even a copy of the very same herd" {
  set_time_limit(120s)
  replacement = each(Replacement.all)
  tab = open_with(trio())
  tab.click("Kelp shore")
  for answer in ["Cancel", if replacement == :new_herd { "Start over" } else { "Open the copy" }] {
    expect tab.is_enabled("Take back")
    ask_for(tab, replacement, saved_herd(tab))
    tab.click(answer)
  }

  expect tab.is_disabled("Take back")
}

test "two tabs that end the same autumn hang its antlers once" {
  var autumn = trio()
  pass_summer(edit autumn)
  one = open_with(autumn)
  other = open_tab("/")

  // The second tab hasn't heard of the first one's winter when its own button is pressed.
  autumn.shed()
  store_herd(other, autumn, is_heard: false)
  other.click("Wait for winter")
  expect saved_herd(one) == autumn and date(other) == "Year 1, Winter"
}

test "two tabs' edits of one entry are both kept, and one made for an earlier week is dropped" {
  var both = trio()
  tab = open_with(both)
  both.plan_lick(0, :late, :salt)
  store_herd(tab, both, is_heard: false)
  tab.type("Aila’s pasture in weeks 9–12", "Kelp shore")
  both.plan_pasture(0, :late, :shore)
  expect saved_herd(tab) == both and tab.value("Aila’s lick in weeks 9–12") == "salt"

  both.pass_week()
  store_herd(tab, both, is_heard: false)
  tab.type("Aila’s pasture in weeks 9–12", "High fell")
  expect saved_herd(tab) == both and tab.has_text(css(".toast"), "so that wasn’t done")
  expect tab.value("Aila’s pasture in weeks 9–12") == "shore"
}
