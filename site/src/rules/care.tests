import ./herd { Herd }
import ./samples { pass_summer, trio }

fn companions(herd: Herd) -> List<Id?> { herd.members.map(member => member.care.companion) }

fn pastures(herd: Herd) -> List<Pasture> { herd.members.map(member => member.care.pasture) }

test "a new companion walks over, and the two then move together" {
  var herd = trio()
  herd.set_companion(0, 1)
  expect companions(herd) == [1, 0, none] and pastures(herd) == [:mire, :mire, :fell]
  herd.move(1, :shore)
  expect pastures(herd) == [:shore, :shore, :fell]
}

test "an animal leaves its old companion for a new one, and can't be its own" {
  var herd = trio()
  herd.set_companion(0, 1)
  herd.set_companion(2, 1)
  expect companions(herd) == [none, 2, 1]
  herd.set_companion(0, 0)
  herd.set_companion(0, 7)
  expect companions(herd) == [none, 2, 1]
  herd.set_companion(1, none)
  expect companions(herd) == [none, none, none]
}

test "an animal can only be let go in winter, and never the last one" {
  var herd = trio()
  herd.set_companion(1, 2)
  herd.release(1)
  pass_summer(edit herd)
  herd.release(1)
  expect herd.at_home() == [0, 1, 2]

  herd.shed()
  for id in [1, 0, 2] { herd.release(Size(id)) }
  expect herd.at_home() == [2] and companions(herd) == [none, none, none]
  expect herd.wall.sheds.size == 6
}
