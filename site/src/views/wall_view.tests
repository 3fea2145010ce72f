import test_tabs { BrowserTab, becomes_true, css, wait }
import ../pages { open_with, two_winters }

with test_tabs

test "the wall has a bay for each winter, with every pair that was shed" {
  tab = open_with(two_winters())
  tab.click("The wall")
  expect tab.texts(css(".wall h3")) == ["Winter 1", "Winter 2"]
  expect tab.texts(css(".plaque")) == [
    "Aila age 4", "Biera age 4", "Cuoika age 4",
    "Aila age 5", "Biera age 5", "Cuoika age 5", "Kid calf",
  ]
}

test "the wall can be hung by reindeer, and narrowed to one family" {
  tab = open_with(two_winters())
  tab.click("The wall")
  tab.click("By reindeer")
  expect tab.texts(css(".wall h3")) == ["Aila", "Biera", "Cuoika", "Kid"]
  expect tab.texts(css(".wall section:first-child .plaque")) == ["Winter 1 age 4", "Winter 2 age 5"]

  tab.type("Whose antlers", "Kid and close kin")
  expect tab.texts(css(".wall h3")) == ["Aila", "Biera", "Kid"]
  tab.type("Whose antlers", "Aila and close kin")
  tab.click("By winter")
  expect tab.texts(css(".plaque")) == ["Aila age 4", "Aila age 5", "Kid calf"]
}

// Whether the shield at the foot of a plaque has been painted.
fn is_painted(tab: BrowserTab, label: Str) -> Bool {
  tab.color_at(css("[aria-label='{label}'] canvas"), 76.0, 105.0).a == 255
}

test "a long wall opens at its newest end, and can be walked back along" {
  tab = open_with(two_winters())
  tab.resize(390, 800)
  tab.click("The wall")
  expect becomes_true(5s, () => is_painted(tab, "Kid, winter 2"))
  expect tab.bounding_box("Aila, winter 1").x < 0.0

  for _ in 0..2 {
    tab.click("Walk left")
    wait(1s)
  }

  expect becomes_true(5s, () => tab.bounding_box("Aila, winter 1").x > 0.0)
  expect becomes_true(5s, () => is_painted(tab, "Aila, winter 1"))
}
