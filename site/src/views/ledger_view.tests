import test_tabs { css }
import ../pages { open_with, two_winters }

with test_tabs

test "the ledger has one line for each animal, side and winter, with its figures" {
  tab = open_with(two_winters())
  tab.click("The ledger")
  expect tab.count(css("tbody tr")) == 14

  // Biera had 202, 106 and 85 g a week to spare in his first summer, and each odd gram goes to the
  // right.
  tab.click("Weight (g)")
  tab.click("Weight (g)")
  expect tab.texts(css("tbody tr:nth-child(1) td"))[..5] == ["Biera", "1", "right", "4", "788"]
  expect tab.texts(css("tbody tr:nth-child(2) td"))[..5] == ["Biera", "1", "left", "4", "784"]
}
