// No antler goes without a yes to a question that told the truth, whatever another tab has saved.
import json
import test_tabs { BrowserTab, css }
import ./pages { choose_herd, open_with, say_yes, store_herd, store_text, stored_text }
import ./rules/samples { kept_for, trio }

with test_tabs

fn unseen(count: Int) -> Text {
  "This browser’s save isn’t the herd on the screen, and {count} more antlers on its wall would be lost."
}

// What another tab may save in place of `kept_for(1)`, and what a question has to say about it.
fn other_saves() -> List<(Text, Text)> {
  [
    (json.encode(kept_for(2)), unseen(8)),
    (json.encode(kept_for(1, is_salted: true)), unseen(2)),
    ("from a later version", "The unreadable save will be erased."),
  ]
}

// Puts `kept_for(1)` on the screen. After a failed save, a tab stops taking in other tabs' saves.
fn start_again(tab: BrowserTab, has_failed: Bool) {
  store_herd(tab, kept_for(1))
  tab.reload()
  tab.set_storage_full(has_failed)
  tab.click("Chalk")
  tab.set_storage_full(false)
}

type Replacement = new_herd | opened_copy

fn ask(tab: BrowserTab, replacement: Replacement) {
  if replacement == :new_herd { tab.click("New herd…") } else { choose_herd(tab, trio()) }
}

test "a yes erases nothing that was saved after its question" {
  set_time_limit(5m)
  replacement = each(Replacement.all)
  (has_failed, is_heard) = each((false, false), (false, true), (true, true))
  tab = open_with(trio())
  for (saved, _) in other_saves() {
    start_again(tab, has_failed)
    ask(tab, replacement)
    store_text(tab, saved, is_heard: is_heard)
    say_yes(tab)
    is_kept = stored_text(tab) == saved
    expect is_kept and tab.has_text(css(".toasts"), "so that wasn’t done")
  }
}

test "a question tells of whatever the save has that the screen doesn't, and a yes then holds" {
  set_time_limit(5m)
  replacement = each(Replacement.all)
  tab = open_with(trio())
  for (saved, warning) in other_saves() {
    start_again(tab, true)
    store_text(tab, saved)
    ask(tab, replacement)
    expect tab.has_text(css("dialog"), warning)
    say_yes(tab)
    is_kept = stored_text(tab) == saved
    expect not is_kept and tab.stored_keys(:local) == ["herd"]
  }
}
