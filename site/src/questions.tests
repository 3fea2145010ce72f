// The questions before an animal goes and before a new herd. copies.tests has the one for a copy.
import test_tabs { css, open_tab, wait }
import ./pages { open_with, roster, saved_herd, two_winters }
import ./rules/samples { trio }

with test_tabs

test "an animal is let go only after a yes, and its antlers stay" {
  herd = two_winters()
  tab = open_with(herd)
  tab.click("Let Kid go")
  tab.press("escape")
  expect saved_herd(tab) == herd

  tab.click("Let Kid go")
  tab.click("Let go")
  expect roster(tab) == ["Aila", "Biera", "Cuoika"]
  expect tab.texts(css(".portrait h2")) == ["Aila"] and saved_herd(tab).wall == herd.wall
}

test "a new herd replaces the old one only after a yes, in every tab" {
  tab = open_with(two_winters())
  other = open_tab("/")
  other.click("The wall")
  other.click("Cuoika, winter 2")
  tab.click("New herd…")
  tab.click("Cancel")
  expect tab.is_visible("Year 2")

  tab.click("New herd…")
  tab.click("Start over")
  wait(400ms)
  expect tab.is_visible("Year 5") and other.count(css(".plaque")) == 21
}

test "a summer that runs on behind the question doesn't stop a new herd" {
  tab = open_with(trio())
  tab.click("Let them grow")
  tab.click("New herd…")
  wait(3s)
  expect saved_herd(tab).season == :summer(2)
  tab.click("Start over")
  expect saved_herd(tab).year == 5
}
