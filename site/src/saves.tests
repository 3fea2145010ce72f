// Which saved herds are read, and which are refused.
import json
import ./rules/herd { Herd }
import ./rules/reindeer { Parents }

// The page's first version saved this in week 3 of year 2. Aila has two bumps, Biera has left,
// Kuura is the calf of Aila and Cuoika, and Loimu has wandered in.
const first_version: Str = embed "golden/first_version.json"

test "a herd that the first version saved is read, with nothing lost" {
  herd = json.decode<Herd>(first_version)
  expect herd.year == 2 and herd.season == :summer(2) and herd.at_home() == [0, 2, 3, 4]
  expect herd.members[3].animal.nature.parents == Parents { mother: 0, father: 2 }
  expect json.encode(herd) == first_version.trim()
}
