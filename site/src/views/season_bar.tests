import test_tabs { BrowserTab, css, open_blank_tab, wait }
import ../pages { date, open_with, roster, saved_herd, store_herd }
import ../rules/herd { Herd }
import ../rules/samples { member, pass_summer, pass_year, trio }

with test_tabs

test "a week passes at a press, and is still there after a reload" {
  tab = open_with(trio())
  expect date(tab) == "Year 1, Week 1 of 12"
  tab.click("One week")
  tab.click("One week")
  tab.reload()
  expect date(tab) == "Year 1, Week 3 of 12"
}

test "the summer runs until it's paused, and stops by itself in autumn" {
  tab = open_with(trio())
  tab.click("Let them grow")
  wait(3s)
  tab.click("Pause")
  wait(5s)
  expect date(tab) == "Year 1, Week 3 of 12"

  tab.click("Let them grow")
  wait(25s)
  expect date(tab) == "Year 1, Autumn" and tab.is_disabled("One week")
  expect saved_herd(tab).wall.sheds.is_empty()
}

test "a visit to the wall pauses the summer" {
  tab = open_with(trio())
  tab.click("Let them grow")
  wait(1s)
  tab.click("The wall")
  wait(5s)
  tab.click("The herd")
  wait(3s)
  expect date(tab) == "Year 1, Week 2 of 12" and tab.is_visible("Let them grow")
}

test "a double click ends one season only, and spring brings its news" {
  var herd = Herd(1, [
    member("Aila", :cow, :mire),
    member("Biera", :bull, :fell),
    member("Old", :cow, :fell, age: 9),
  ])
  herd.set_companion(0, 1)
  pass_summer(edit herd)
  tab = open_with(herd)
  tab.double_click("Wait for winter")
  wait(2s)
  expect date(tab) == "Year 1, Winter" and saved_herd(tab).wall.sheds.size == 6

  tab.double_click("Wait for spring")
  wait(2s)
  expect date(tab) == "Year 2, Week 1 of 12" and tab.is_visible("Let them grow")
  names = roster(tab)
  expect names.size == 4 and names[..2] == ["Aila", "Biera"]
  expect tab.is_visible("Old has grown old, and gone back to the wild herd.")
  expect tab.is_visible("Aila has had a calf, {names[2]}.")
  expect tab.is_visible("{names[3]} has wandered in from the wild herd.")
}

test "a knock is announced in the week that it happens" {
  var herd = Herd(2, [member("Aila", :cow, :birch)])
  var ahead = copy herd
  pass_summer(edit ahead)
  bump = ahead.members[0].animal.bumps[0]
  for _ in 0..bump.week { herd.pass_week() }
  tab = open_with(herd)
  tab.click("One week")
  expect tab.is_visible(
    "Aila’s {bump.side.name} antler caught on a birch bough. It will have a {bump.kind.name}."
  )
}

fn expect_bar_to_fit(tab: BrowserTab, least_height: F64) {
  for width in [320, 340, 360, 375, 390, 416, 417, 480, 760, 761, 900, 1280] {
    tab.resize(width, 640)
    parts = tab.bounding_boxes(css(".date > *, .season-bar button"))
    for at, part in parts {
      expect part.x >= 0.0 and part.x + part.width <= F64(width)
      expect part.y >= 0.0 and part.y + part.height <= 640.0
      expect not parts[..at].any(other => other.overlaps(part))
    }

    expect parts.size == 4 and parts[2..].all(button => button.height >= least_height)
    expect not tab.overflows_horizontally(css(".date, .season-bar button"))
  }
}

test "from 320 px up, the date and the season's buttons are whole and in view all year" {
  set_time_limit(5m)
  is_touch = each(true, false)
  least_height = if is_touch { 44.0 } else { 32.0 }
  tab = open_blank_tab()
  if is_touch { tab.add_touch_screen() }
  tab.visit("/")
  tab.set_frame_rate(2)
  expect_bar_to_fit(tab, least_height)

  var herd = trio()
  for _ in 0..99 { pass_year(edit herd) }
  for weeks in [9, 3, 0] {
    for _ in 0..weeks { herd.pass_week() }
    if weeks == 0 { herd.shed() }
    store_herd(tab, herd)
    tab.reload()
    expect_bar_to_fit(tab, least_height)
    if herd.season is :summer(_) {
      tab.click("Let them grow")
      expect_bar_to_fit(tab, least_height)
      tab.click("Pause")
    }
  }

  expect date(tab) == "Year 100, Winter"
}
