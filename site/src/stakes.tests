// No antler goes without a yes to a question that told the truth, whatever another tab has saved.
import json
import test_tabs { BrowserTab, css }
import ./pages {
  Replacement, ask_for, choose_herd, first_visit, open_with, play_to_winter, question, saved_herd,
  say_yes, store_herd, store_text, stored_text, two_winters,
}
import ./rules/samples { first_herd, kept_for, trio }

with test_tabs

fn unseen(count: Int) -> Text {
  "This browser’s save isn’t the herd on the screen, and {count} more antlers on its wall would be lost."
}

// What another tab may save in place of `kept_for(1)`, and what a question has to say about it.
pub fn other_saves() -> List<(Text, Text)> {
  [
    (json.encode(kept_for(2)), unseen(8)),
    (json.encode(kept_for(1, is_salted: true)), unseen(2)),
    ("from a later version", "The unreadable save will be erased."),
  ]
}

// Another tab saves `saved` while the question is open.
pub fn expect_yes_to_spare(tab: BrowserTab, replacement: Replacement, saved: Text, is_heard: Bool) {
  ask_for(tab, replacement, trio())
  store_text(tab, saved, is_heard: is_heard)
  say_yes(tab)
  is_kept = stored_text(tab) == saved
  expect is_kept and tab.is_visible("The herd has changed in another tab, so that wasn’t done.")
}

test "a yes erases nothing that was saved after its question" {
  set_time_limit(5m)
  (replacement, is_heard) = (each(Replacement.all), each(false, true))
  tab = open_with(trio())
  for (saved, _) in other_saves() {
    store_herd(tab, kept_for(1))
    tab.reload()
    tab.click("Chalk")
    expect_yes_to_spare(tab, replacement, saved, is_heard)
  }
}

test "a yes is dropped if another tab has played to winter since the question" {
  set_time_limit(120s)
  tab = first_visit()
  choose_herd(tab, first_herd())
  expect question(tab)
    == "The copy is from year 5, and has 42 antlers on its wall. No antler on the present wall would be lost."
  play_to_winter(first_visit())
  tab.click("Open the copy")
  expect saved_herd(tab).wall.sheds.size == 52
    and tab.has_text(css(".toast"), "so that wasn’t done")
}

test "the question is about the latest save, even if this tab hadn't heard of it" {
  tab = open_with(trio())
  store_herd(tab, two_winters(), is_heard: false)
  choose_herd(tab, trio())
  expect question(tab).ends_with(" 14 antlers on the present wall would be lost.")
  tab.click("Open the copy")
  expect saved_herd(tab) == trio()
}
