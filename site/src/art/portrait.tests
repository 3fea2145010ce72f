import test_tabs { BrowserTab, TestColor, css, wait }
import ../pages { open_with }
import ../rules/samples { pass_summer, trio }

with test_tabs

// The portrait's color where the middle of an animal's left beam belongs in autumn.
fn color_on_beam(tab: BrowserTab, animal: Reindeer) -> TestColor {
  picture = css(".portrait canvas")
  box = tab.bounding_box(picture)
  pixels = box.height / height
  rack = Rack.of(animal, 12.0)
  zoom = zoom_for(rack, box.width / pixels, 1.0) * pixels
  at = rack.left.limbs[0].joints[24].at
  tab.color_at(picture, box.width / 2.0 + (5.0 + at.x) * zoom, box.height + (at.y - bust) * zoom)
}

fn is_pale_bone(color: TestColor) -> Bool { color.r > 190 and color.g > 180 and color.b > 160 }

test "the portrait has the chosen animal's antlers, until they drop" {
  var herd = trio()
  pass_summer(edit herd)
  biera = herd.members[1].animal
  tab = open_with(herd)
  expect not is_pale_bone(color_on_beam(tab, biera))

  tab.click("Biera")
  wait(400ms)
  expect is_pale_bone(color_on_beam(tab, biera))

  tab.click("Wait for winter")
  wait(2s)
  expect not is_pale_bone(color_on_beam(tab, biera))
}
