// The page as a whole.
import test_tabs { becomes_true, css, open_tab }
import ./pages { compared, first_visit, open_with, play_to_winter, totals, two_winters }
import ./rules/samples { trio }

with test_tabs

test "a first visit finds a herd in midsummer, with four winters on its wall" {
  tab = open_tab("/")
  expect tab.is_visible("Week 8 of 12") and tab.count(css(".roster button")) == 5
  tab.click("The wall")
  expect tab.count(css(".plaque")) == 21
}

test "the page survives whatever is clicked" {
  set_time_limit(120s)
  for herd in [trio(), two_winters()] {
    tab = open_with(herd)
    tab.set_frame_rate(1)
    tab.run_random_steps(60)
    tab.close()
  }
}

test "no screen has anything to say that only a mouse can bring up" {
  tab = open_with(two_winters())
  for screen in Screen.all {
    tab.click(screen.label)
    expect tab.count(css("body [title], [data-tip]:not(button, [tabindex='0'])")) == 0
  }
}

test "every screen fits a phone, even with the longest names" {
  var herd = two_winters()
  for id in herd.at_home() { herd.rename(id, "Wwwwwwwwwwwwwww{id}") }
  tab = open_with(herd)
  tab.resize(360, 740)
  bar = tab.bounding_box("Wait for spring")
  expect bar.x + bar.width <= 360.0 and bar.y + bar.height <= 740.0
  for screen in Screen.all {
    tab.click(screen.label)
    expect not tab.overflows_horizontally(css("html"))
  }
}

test "Paju's summer on the shore goes from its forecast to the wall and the ledger" {
  set_time_limit(120s)
  tab = first_visit()
  tab.click("Paju")
  expect totals(tab)[0] == "1,320 g 20 points 0%" and tab.is_checked("High fell")
  tab.click("Kelp shore")
  expect totals(tab)[0] == "1,510 g 22 points 10%"

  tab.click("Let them grow")
  expect becomes_true(20s, () => tab.is_visible("Autumn"))
  play_to_winter(tab)
  tab.click("See them on the wall")
  expect tab.count(css(".plaque")) == 26
  expect compared(tab) == ["Paju, winter 3 age 5", "Paju, winter 4 age 6", "Paju, winter 5 age 7"]
  figures = tab.texts(css(".figures"))
  expect figures[0].starts_with("980 g · ") and figures[1].starts_with("1,740 g · ")
  expect figures[2] == "1,510 g · 22 points · 77 cm beam"

  tab.click("The ledger")
  lines = tab.texts(css("tbody td")).chunks(8).filter(line => line[..2] == ["Paju", "5"])
  expect lines.map(line => line[2..6].join(" ")) == ["left 7 755 11", "right 7 755 11"]
}
