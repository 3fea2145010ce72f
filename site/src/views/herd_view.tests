import test_tabs { css }
import ../pages { open_with, roster }
import ../rules/samples { trio }

with test_tabs

test "the roster lists the herd, and picks whose portrait is shown" {
  tab = open_with(trio())
  expect roster(tab) == ["Aila", "Biera", "Cuoika"]
  expect tab.texts(css(".roster small"))[2] == "Cow, age 4, playful"
  expect tab.texts(css("h2")) == ["Aila"]
  tab.click("Biera")
  expect tab.texts(css("h2")) == ["Biera"]
}
