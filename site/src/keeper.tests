// What happens to the saved herd when another tab has changed it.
import json
import test_tabs { wait }
import ./pages { open_with, open_with_text, saved_herd, two_winters }
import ./rules/herd { Herd }
import ./rules/samples { pass_summer, pass_year, trio }

with test_tabs

// A herd that another tab has started, and has brought to its first winter.
fn other_herd() -> Herd {
  var other = founding.founded(5)
  pass_summer(edit other)
  other.shed()
  other
}

test "a yes to letting an animal go doesn't send off one from another herd" {
  tab = open_with(two_winters())
  tab.click("Let Kid go")
  tab.store(:local, "herd", json.encode(other_herd()))
  wait(400ms)
  tab.click("Let go")
  expect saved_herd(tab).at_home() == other_herd().at_home()
}

test "a yes to replacing an unreadable save doesn't erase a herd that has taken its place" {
  tab = open_with_text("damaged")
  tab.click("New herd…")
  tab.store(:local, "herd", json.encode(two_winters()))
  wait(400ms)
  tab.click("Start over")
  expect saved_herd(tab).year == 2
}

test "spring doesn't look for an old herd's animals in a new one" {
  var long_kept = trio()
  for _ in 0..20 { pass_year(edit long_kept) }
  pass_summer(edit long_kept)
  long_kept.shed()
  tab = open_with(long_kept)
  tab.store(:local, "herd", json.encode(founding.founded(5)), is_heard: false)
  tab.click("Wait for spring")
  expect tab.is_visible("Year 5")
}
