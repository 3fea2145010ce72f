import test_tabs { css, open_tab, role, wait }
import ./pages { open_with, saved_herd, two_winters }
import ./rules/samples { trio }

with test_tabs

test "a first visit finds a herd in midsummer, with four winters on its wall" {
  tab = open_tab("/")
  expect tab.is_visible("Week 8 of 12") and tab.count(css(".roster button")) == 5
  tab.click("The wall")
  expect tab.count(css(".plaque")) == 21
}

test "a new name follows the animal to the wall, and a bad one is refused" {
  tab = open_with(two_winters())
  tab.click("Rename Kid")
  for refused in ["  ", "Seventeen letters", " aila "] {
    tab.type("Name", refused)
    expect tab.is_disabled("Save")
  }

  expect tab.is_visible("Another reindeer has that name.")
  tab.click("Cancel")
  tab.click("Rename Kid")
  expect tab.value("Name") == "Kid"
  tab.type("Name", " Čáppa ")
  tab.press("enter")
  tab.click("The wall")
  expect tab.texts(css(".plaque")).last() == "Čáppa calf"
}

test "an animal is let go only after a yes, and its antlers stay" {
  herd = two_winters()
  tab = open_with(herd)
  tab.click("Let Kid go")
  tab.press("escape")
  expect saved_herd(tab) == herd

  tab.click("Let Kid go")
  tab.click("Let go")
  expect tab.texts(css(".roster strong")) == ["Aila", "Biera", "Cuoika"]
  expect tab.texts(css(".portrait h2")) == ["Aila"] and saved_herd(tab).wall == herd.wall
}

test "a new herd replaces the old one only after a yes, in every tab" {
  tab = open_with(two_winters())
  other = open_tab("/")
  other.click("The wall")
  other.click("Cuoika, winter 2")
  tab.click("New herd…")
  tab.click("Cancel")
  expect tab.is_visible("Year 2")

  tab.click("New herd…")
  tab.click("Start over")
  wait(400ms)
  expect tab.is_visible("Year 5") and other.count(css(".plaque")) == 21
}

test "a saved herd that breaks the rules isn't loaded" {
  tab = open_with(two_winters())
  expect tab.count(role(:alert)) == 0

  // This files a right antler under the same label as its left.
  saved = tab.stored(:local, "herd") else ""
  tab.store(:local, "herd", saved.replace(`"side":"right"`, `"side":"left"`))
  tab.reload()
  expect tab.is_visible("The saved herd couldn’t be read, so this is a new one.")
}

test "the page survives whatever is clicked" {
  set_time_limit(120s)
  for herd in [trio(), two_winters()] {
    tab = open_with(herd)
    tab.set_frame_rate(1)
    tab.run_random_steps(60)
    tab.close()
  }
}

test "every screen fits a phone, even with the longest names" {
  var herd = two_winters()
  for id in herd.at_home() { herd.rename(id, "Wwwwwwwwwwwwwww{id}") }
  tab = open_with(herd)
  tab.resize(360, 740)
  bar = tab.bounding_box("Wait for spring")
  expect bar.x + bar.width <= 360.0 and bar.y + bar.height <= 740.0
  for screen in Screen.all {
    tab.click(screen.label)
    expect not tab.overflows_horizontally(css("html"))
  }
}

test "when the browser's storage is full, the page says so and keeps what was saved" {
  herd = two_winters()
  tab = open_with(herd)
  quiet = tab.count(role(:alert))
  tab.set_storage_full(true)
  tab.click("Wait for spring")
  expect tab.count(role(:alert)) == quiet + 1 and saved_herd(tab) == herd
}
