import ./reindeer { Parents }
import ./spring

test "every new herd has two families on its wall, and room for a calf" (seed: u32) {
  herd = founded(seed)
  expect herd.year == 5 and herd.season == :summer(7) and herd.at_home() == [0, 2, 3, 4, 5]
  expect herd.members[4].animal.nature.parents == Parents { mother: 0, father: 1 }
  expect herd.members[5].animal.nature.parents == Parents { mother: 2, father: 3 }
  expect herd.wall.sheds.size == 2 * (4 + 5 + 6 + 6)
  expect spring.outlook(herd.members, 2).own == :calf
}
