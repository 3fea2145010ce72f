import test_tabs { css }
import ../pages { open_with, two_winters }

with test_tabs

test "the wall has a bay for each winter, with every pair that was shed" {
  tab = open_with(two_winters())
  tab.click("The wall")
  expect tab.texts(css(".wall h3")) == ["Winter 1", "Winter 2"]
  expect tab.texts(css(".plaque")) == [
    "Aila age 4", "Biera age 4", "Cuoika age 4",
    "Aila age 5", "Biera age 5", "Cuoika age 5", "Kid calf",
  ]
}
