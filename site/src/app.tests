import json
import test_tabs { becomes_true, css, open_tab, role, wait }
import ./pages {
  compared, first_visit, open_with, open_with_text, play_to_winter, roster, saved_herd, store_herd,
  store_text, stored_text, totals, two_winters,
}
import ./rules/samples { pass_summer, trio }
import ./saves { first_version }

with test_tabs

const unreadable = "The saved herd couldn’t be read."

test "a first visit finds a herd in midsummer, with four winters on its wall" {
  tab = open_tab("/")
  expect tab.is_visible("Week 8 of 12") and tab.count(css(".roster button")) == 5
  tab.click("The wall")
  expect tab.count(css(".plaque")) == 21
}

test "a new name follows the animal to the wall, and a bad one is refused" {
  tab = open_with(two_winters())
  tab.click("Rename Kid")
  for refused in ["  ", "Seventeen letters", " aila "] {
    tab.type("Name", refused)
    expect tab.is_disabled("Save")
  }

  expect tab.is_visible("Another reindeer has that name.")
  tab.click("Cancel")
  tab.click("Rename Kid")
  expect tab.value("Name") == "Kid"
  tab.type("Name", " Čáppa ")
  tab.press("enter")
  tab.click("The wall")
  expect tab.texts(css(".plaque")).last() == "Čáppa calf"
}

test "an animal is let go only after a yes, and its antlers stay" {
  herd = two_winters()
  tab = open_with(herd)
  tab.click("Let Kid go")
  tab.press("escape")
  expect saved_herd(tab) == herd

  tab.click("Let Kid go")
  tab.click("Let go")
  expect roster(tab) == ["Aila", "Biera", "Cuoika"]
  expect tab.texts(css(".portrait h2")) == ["Aila"] and saved_herd(tab).wall == herd.wall
}

test "a new herd replaces the old one only after a yes, in every tab" {
  tab = open_with(two_winters())
  other = open_tab("/")
  other.click("The wall")
  other.click("Cuoika, winter 2")
  tab.click("New herd…")
  tab.click("Cancel")
  expect tab.is_visible("Year 2")

  tab.click("New herd…")
  tab.click("Start over")
  wait(400ms)
  expect tab.is_visible("Year 5") and other.count(css(".plaque")) == 21
}

test "a saved herd that breaks the rules isn't loaded" {
  tab = open_with(two_winters())
  expect tab.count(role(:alert)) == 0

  // This files a right antler under the same label as its left.
  saved = stored_text(tab) else ""
  store_text(tab, saved.replace(`"side":"right"`, `"side":"left"`))
  tab.reload()
  expect tab.is_visible(unreadable)
}

test "the page opens the first version's save, but not one that would lose a set or panic" {
  tab = open_with_text(first_version)
  expect tab.is_visible("Week 3 of 12") and not tab.is_visible(unreadable)

  var herd = trio()
  pass_summer(edit herd)
  for damaged in [
    json.encode(herd).replace("autumn", "winter"),
    first_version.replace(`"mother":0`, `"mother":40`),
    first_version.replace(`"parent":0`, `"parent":40`),
  ] {
    store_text(tab, damaged)
    tab.reload()
    expect tab.is_visible(unreadable) and tab.count(role(:alert)) == 1
  }
}

test "a saved herd that can't be read is written over only after a yes" {
  damaged = json.encode(two_winters()).replace("winter", "wintr")
  tab = open_with_text(damaged)
  expect tab.is_visible(unreadable) and not tab.is_visible("One week")
  tab.click("New herd…")
  tab.click("Cancel")
  tab.reload()
  expect stored_text(tab) == damaged

  tab.click("New herd…")
  tab.click("Start over")
  expect not tab.is_visible(unreadable) and tab.is_visible("One week")
  expect saved_herd(tab).year == 5
}

test "a saved herd that can't be read can be downloaded just as it is" {
  damaged = json.encode(two_winters()).replace("Kid", "Čáppa").replace("winter", "wintr")
  tab = open_with_text(damaged)
  tab.click("Download a copy")
  expect tab.downloads().map(file => (file.name, file.text())) == [("herd.json", damaged)]
  expect stored_text(tab) == damaged
}

test "a tab that hasn't yet heard of an unreadable save doesn't write over it" {
  tab = open_with(trio())
  store_text(tab, "from a later version", is_heard: false)
  tab.click("One week")
  expect stored_text(tab) == "from a later version" and tab.is_visible(unreadable)
}

test "a summer that's running doesn't write over a save that has become unreadable" {
  tab = open_with(trio())
  tab.click("Let them grow")
  wait(1s)
  store_text(tab, "")
  wait(5s)
  expect stored_text(tab) == "" and tab.is_visible(unreadable)

  // Once it's mended, the page goes on from there.
  store_herd(tab, two_winters())
  wait(400ms)
  expect tab.is_visible("Year 2") and not tab.is_visible(unreadable)
}

test "the page survives whatever is clicked" {
  set_time_limit(120s)
  for herd in [trio(), two_winters()] {
    tab = open_with(herd)
    tab.set_frame_rate(1)
    tab.run_random_steps(60)
    tab.close()
  }
}

test "no screen has anything to say that only a mouse can bring up" {
  tab = open_with(two_winters())
  for screen in Screen.all {
    tab.click(screen.label)
    expect tab.count(css("body [title], [data-tip]:not(button, [tabindex='0'])")) == 0
  }
}

test "every screen fits a phone, even with the longest names" {
  var herd = two_winters()
  for id in herd.at_home() { herd.rename(id, "Wwwwwwwwwwwwwww{id}") }
  tab = open_with(herd)
  tab.resize(360, 740)
  bar = tab.bounding_box("Wait for spring")
  expect bar.x + bar.width <= 360.0 and bar.y + bar.height <= 740.0
  for screen in Screen.all {
    tab.click(screen.label)
    expect not tab.overflows_horizontally(css("html"))
  }
}

test "when the browser's storage is full, the page says so and keeps what was saved" {
  herd = two_winters()
  tab = open_with(herd)
  quiet = tab.count(role(:alert))
  tab.set_storage_full(true)
  tab.click("Wait for spring")
  expect tab.count(role(:alert)) == quiet + 1 and saved_herd(tab) == herd
}

test "the page doesn't say that the herd is saved while its weeks are being lost" {
  promise = "Your herd is saved in this browser."
  tab = open_with(trio())
  expect tab.has_text(css("footer"), promise)
  tab.set_storage_full(true)
  tab.click("One week")
  tab.click("One week")
  expect tab.count(role(:alert)) == 1 and not tab.has_text(css("footer"), promise)
}

test "a new herd can replace an unreadable save of two hundred years" {
  tab = open_with_text("x".repeat(3_200_000))
  tab.click("New herd…")
  tab.click("Start over")
  expect not tab.is_visible(unreadable)
  expect saved_herd(tab).year == 5
}

test "whatever was saved, a new herd is all that's left in the browser's storage" {
  set_time_limit(120s)
  saved = each(first_version.trim(), "", first_version[..1000], first_version.repeat(100))
  tab = open_with_text(saved)
  tab.click("New herd…")
  tab.click("Start over")
  expect tab.stored_keys(:local) == ["herd"] and saved_herd(tab).year == 5
}

test "a save with something that this version doesn't know isn't stripped of it" {
  later = json.encode(two_winters()).replace(`"antler":{`, `"antler":{"note":"Found by the tarn",`)
  tab = open_with_text(later)
  expect tab.is_visible(unreadable) and stored_text(tab) == later
}

test "Paju's summer on the shore goes from its forecast to the wall and the ledger" {
  set_time_limit(120s)
  tab = first_visit()
  tab.click("Paju")
  expect totals(tab)[0] == "1,320 g 20 points 0%" and tab.is_checked("High fell")
  tab.click("Kelp shore")
  expect totals(tab)[0] == "1,510 g 22 points 10%"

  tab.click("Let them grow")
  expect becomes_true(20s, () => tab.is_visible("Autumn"))
  play_to_winter(tab)
  tab.click("See them on the wall")
  expect tab.count(css(".plaque")) == 26
  expect compared(tab) == ["Paju, winter 3 age 5", "Paju, winter 4 age 6", "Paju, winter 5 age 7"]
  figures = tab.texts(css(".figures"))
  expect figures[0].starts_with("980 g · ") and figures[1].starts_with("1,740 g · ")
  expect figures[2] == "1,510 g · 22 points · 77 cm beam"

  tab.click("The ledger")
  lines = tab.texts(css("tbody td")).chunks(8).filter(line => line[..2] == ["Paju", "5"])
  expect lines.map(line => line[2..6].join(" ")) == ["left 7 755 11", "right 7 755 11"]
}
