import ../rules/samples { pass_to_winter, trio }

test "a pair is drawn from its own left and right antlers, on the head and on the wall" {
  var herd = trio()
  pass_to_winter(edit herd)
  biera = herd.members[1].animal
  expected = Rack { left: shape_of(biera.left), right: shape_of(biera.right) }
  expect expected.left != expected.right
  expect Rack.of(biera, 12.0) == expected
  expect rack_of(herd, Pair { animal: 1, year: 1 }) == expected
}
