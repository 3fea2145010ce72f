import ../rules/samples { trio }

test "each animal stands in its own pasture, and companions face each other" {
  var herd = trio()
  herd.move(0, :fell)
  herd.set_companion(0, 2)
  found = places(herd)
  expect 0.75 < found[0].at.x < found[2].at.x < found[1].at.x < 1.0
  expect found[0].facing == 1.0 and found[2].facing == -1.0
}

test "an animal that's moved walks there, and then stands still" {
  var herd = trio()
  var walkers = places(herd)
  herd.move(0, :shore)
  walkers = walk(walkers, places(herd), 0.1)
  expect walkers[0].facing == -1.0 and 0.25 < walkers[0].at.x < 0.375
  for _ in 0..30 { walkers = walk(walkers, places(herd), 0.1) }
  expect walkers == places(herd)
}
