import test_tabs { css }
import ../pages { open_with, two_winters }

with test_tabs

test "a new name follows the animal to the wall, and a bad one is refused" {
  tab = open_with(two_winters())
  tab.click("Rename Kid")
  for refused in ["  ", "Seventeen letters", " aila "] {
    tab.type("Name", refused)
    expect tab.is_disabled("Save")
  }

  expect tab.is_visible("Another reindeer has that name.")
  tab.click("Cancel")
  tab.click("Rename Kid")
  expect tab.value("Name") == "Kid"
  tab.type("Name", " Čáppa ")
  tab.press("enter")
  tab.click("The wall")
  expect tab.texts(css(".plaque")).last() == "Čáppa calf"
}
