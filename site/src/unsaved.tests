// Playing on after a save has failed.
import test_tabs { BrowserTab, becomes_true, css }
import ./pages { first_visit, play_to_winter, saved_herd }

with test_tabs

fn warning(tab: BrowserTab) -> Text { tab.texts(css(".unsaved p")).join("") }

fn blames_storage(tab: BrowserTab) -> Bool {
  warning(tab).contains("full or turned off") and not warning(tab).contains("tab")
}

fn blames_another_tab(tab: BrowserTab) -> Bool {
  said = warning(tab)
  said.contains("Another tab")
    and said.contains("Download a copy keeps this herd")
    and not said.contains("full")
}

test "once full storage has been cleared, the next step saves the herd on the screen" {
  set_time_limit(120s)
  tab = first_visit()
  tab.click("Chalk")
  tab.set_storage_full(true)
  play_to_winter(tab)
  expect blames_storage(tab)

  tab.set_storage_full(false)
  tab.store(:local, "herd", none)
  expect becomes_true(20s, () => tab.attribute("Wait for spring", "aria-disabled") != "true")
  tab.click("Wait for spring")
  expect warning(tab) == ""
  for step in ["Kelp shore", "One week"] { tab.click(step) }
  tab.reload()
  expect tab.texts(css(".date > *")) == ["Year 6", "Week 2 of 12"]
  expect saved_herd(tab).wall.sheds.size == 52
}

test "a tab that leaves another's save alone gives that as its reason" {
  set_time_limit(120s)
  tab = first_visit()
  tab.click("Chalk")
  other = first_visit()
  tab.set_storage_full(true)
  for _ in 0..2 { tab.click("One week") }
  tab.set_storage_full(false)
  other.click("Kelp shore")
  theirs = saved_herd(other)
  tab.click("One week")
  expect tab.is_visible("Week 11 of 12") and saved_herd(tab) == theirs
  expect theirs.season == :summer(7) and blames_another_tab(tab)
}
