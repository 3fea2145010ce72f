import test_tabs { BrowserTab, css, wait }
import ../pages { open_with }
import ../rules/samples { trio }

with test_tabs

const picture = ".range canvas"
const at_first = "The pastures. Aila: Sedge mire. Biera: High fell. Cuoika: High fell."

fn open_range() -> BrowserTab {
  tab = open_with(trio())
  wait(1s)
  tab
}

// Points at the height of the animals' bodies, a part of the way across the picture.
fn point(tab: BrowserTab, across: F64, down: F64 = 0.72) {
  box = tab.bounding_box(css(picture))
  tab.point_at(css(picture), box.width * across, box.height * down)
}

fn described(tab: BrowserTab) -> Text? { tab.attribute(css(picture), "aria-label") }

fn lead_aila_to_the_shore(tab: BrowserTab) {
  point(tab, 0.375)
  tab.pointer_down()
  point(tab, 0.1)
}

test "a click on an animal picks it, and one on the grass does nothing" {
  tab = open_range()
  for across in [0.93, 0.6] {
    point(tab, across)
    tab.pointer_down()
    tab.pointer_up()
    expect tab.texts(css("h2")) == ["Cuoika"] and described(tab) == at_first
  }
}

test "an animal that's dragged to another pasture grazes there, and is drawn there" {
  tab = open_range()
  box = tab.bounding_box(css(picture))
  lead_aila_to_the_shore(tab)
  expect tab.texts(css(".signs .target")) == ["Kelp shore"]
  tab.pointer_up()
  expect tab.is_checked("Kelp shore") and tab.count(css(".signs .target")) == 0
  expect described(tab) == "The pastures. Aila: Kelp shore. Biera: High fell. Cuoika: High fell."

  // Her flank is the umber of art/face.stet.
  wait(2s)
  flank = tab.color_at(css(picture), box.width * 0.125 - 8.0, box.height * 0.72)
  expect (flank.r, flank.g, flank.b) == (0x6b, 0x4c, 0x3b)
}

test "a drag that ends outside the picture, or with Escape, moves nobody" {
  tab = open_range()
  lead_aila_to_the_shore(tab)
  point(tab, 0.1, down: 1.3)
  tab.pointer_up()
  expect described(tab) == at_first

  wait(3s)
  lead_aila_to_the_shore(tab)
  expect tab.count(css(".signs .target")) == 1
  tab.press("escape")
  tab.pointer_up()
  expect described(tab) == at_first
}

test "a touch that the browser takes over moves nobody, and the next one works" {
  tab = open_range()
  box = tab.bounding_box(css(picture))
  for is_canceled in [true, false] {
    expect described(tab) == at_first
    tab.finger_down(css(picture), box.width * 0.375, box.height * 0.72)
    tab.finger_move(css(picture), box.width * 0.6, box.height * 0.72)
    if is_canceled { tab.cancel_touch() } else { tab.finger_up() }
    wait(3s)
  }

  expect tab.is_checked("Birch wood")
}

test "a drag is taken back, and the animal is drawn where it was" {
  tab = open_range()
  box = tab.bounding_box(css(picture))
  lead_aila_to_the_shore(tab)
  tab.pointer_up()
  wait(2s)
  expect tab.is_visible("Aila’s move to the Kelp shore")
  tab.click("Take back")
  expect described(tab) == at_first and tab.is_disabled("Take back")

  wait(3s)
  flank = tab.color_at(css(picture), box.width * 0.375 - 8.0, box.height * 0.72)
  expect (flank.r, flank.g, flank.b) == (0x6b, 0x4c, 0x3b)
}
