import test_tabs { BrowserTab, TestColor, becomes_true, css, wait }
import ../pages { choose_herd, first_visit, open_with, store_herd, two_winters }
import ../rules/samples { kept_for }

with test_tabs

test "the wall has a bay for each winter, with every pair that was shed" {
  tab = open_with(two_winters())
  tab.click("The wall")
  expect tab.texts(css(".wall h3")) == ["Winter 1", "Winter 2"]
  expect tab.texts(css(".plaque")) == [
    "Aila age 4", "Biera age 4", "Cuoika age 4",
    "Aila age 5", "Biera age 5", "Cuoika age 5", "Kid calf",
  ]
}

test "the wall can be hung by reindeer, and narrowed to one family" {
  tab = open_with(two_winters())
  tab.click("The wall")
  tab.click("By reindeer")
  expect tab.texts(css(".wall h3")) == ["Aila", "Biera", "Cuoika", "Kid"]
  expect tab.texts(css(".wall section:first-child .plaque")) == ["Winter 1 age 4", "Winter 2 age 5"]

  tab.type("Whose antlers", "Kid and close kin")
  expect tab.texts(css(".wall h3")) == ["Aila", "Biera", "Kid"]
  tab.type("Whose antlers", "Aila and close kin")
  tab.click("By winter")
  expect tab.texts(css(".plaque")) == ["Aila age 4", "Aila age 5", "Kid calf"]
}

// Whether the shield at the foot of a plaque has been painted.
fn is_painted(tab: BrowserTab, label: Str) -> Bool {
  tab.color_at(css("[aria-label='{label}'] canvas"), 76.0, 105.0).a == 255
}

test "a long wall opens at its newest end, and can be walked back along" {
  tab = open_with(two_winters())
  tab.resize(390, 800)
  tab.click("The wall")
  expect becomes_true(5s, () => is_painted(tab, "Kid, winter 2"))
  expect tab.bounding_box("Aila, winter 1").x < 0.0

  for _ in 0..2 {
    tab.click("Walk left")
    wait(1s)
  }

  expect becomes_true(5s, () => tab.bounding_box("Aila, winter 1").x > 0.0)
  expect becomes_true(5s, () => is_painted(tab, "Aila, winter 1"))
}

// Some colors from across the left antler on Aila's plaque, once it's painted.
fn colors(tab: BrowserTab) -> List<TestColor> {
  expect becomes_true(5s, () => is_painted(tab, "Aila, winter 1"))
  List.filled_by(20, step => {
    tab.color_at(css("[aria-label='Aila, winter 1'] canvas"), 80.0 + 2.0 * F64(step), 70.0)
  })
}

test "the wall is painted again when a copy has other antlers under the same labels" {
  set_time_limit(120s)
  is_in_this_tab = each(true, false)
  salted = kept_for(1, is_salted: true)
  tab = open_with(kept_for(1))
  tab.click("The wall")
  before = colors(tab)
  if is_in_this_tab {
    choose_herd(tab, salted)
    tab.click("Open the copy")
  } else {
    store_herd(tab, salted)
  }

  after = colors(tab)
  tab.reload()
  tab.click("The wall")
  expect after != before and after == colors(tab)
}

test "the wall's order and family outlast a visit to the herd, and aren't saved" {
  set_time_limit(120s)
  tab = first_visit()
  tab.click("The wall")
  tab.click("By reindeer")
  tab.type("Whose antlers", "Routa and close kin")
  for _ in 0..2 {
    expect tab.texts(css(".wall h3")) == ["Ilta", "Ruska", "Routa"]
    expect tab.count(css(".plaque")) == 10
    for screen in ["The herd", "The wall"] { tab.click(screen) }
  }

  tab.type("Whose antlers", "Everyone")
  expect tab.texts(css(".wall h3")) == ["Paju", "Sumu", "Ilta", "Ruska", "Hilla", "Routa"]
  expect tab.count(css(".plaque")) == 21 and tab.stored_keys(:local).is_empty()
}
