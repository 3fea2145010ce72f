// Ways of looking along the wall.
import ./antler { Antler }
import ./bumps { Side }
import ./herd { Herd }
import ./reindeer { Id }
import ./wall { Label }

// Names the two antlers that one animal shed in one winter.
pub data Pair { animal: Id, year: Int }

// Every pair on the wall, from the oldest.
pub fn pairs(herd: Herd) -> List<Pair> {
  lefts = herd.wall.sheds.map(shed => shed.label).filter(label => label.side == :left)
  lefts.map(label => Pair { animal: label.animal, year: label.year })
}

pub fn Pair.antler(self, herd: Herd, side: Side) -> read Antler? {
  // What's shown under an animal, a side and a year is what hangs under them.
  spec label = Label { animal: @animal, side, year: @year }
  claim if result is some(antler) { herd.wall.holds(label, antler) }
  claim (result is none) == every shed in herd.wall.sheds { shed.label != label }

  herd.wall.find(Label { animal: @animal, side, year: @year })
}

pub fn Pair.age(self, herd: Herd) -> Int { @year - herd.members[@animal].animal.nature.born }

// How many pairs can be compared at once.
pub const most_compared = 3

pub fn life(herd: Herd, animal: Id) -> List<Pair> {
  pairs(herd).filter(pair => pair.animal == animal)
}

// A pair between its mother's and its father's, from as near to the same age as the wall has.
pub fn with_parents(herd: Herd, pair: Pair) -> List<Pair> {
  parents = herd.members[pair.animal].animal.nature.parents else return [pair]
  [parents.mother, pair.animal, parents.father].filter_map(animal => {
    life(herd, animal).min_by(other => (other.age(herd) - pair.age(herd)).abs())
  })
}

// A pair among the same animal's sets from the years around it.
pub fn with_other_years(herd: Herd, pair: Pair) -> List<Pair> {
  nearest = life(herd, pair.animal).sorted_by(other => (other.year - pair.year).abs())
  nearest[..min(most_compared, nearest.size)].sorted_by(other => other.year)
}

// What's worth comparing before the keeper has chosen: the latest winter's first pair from an
// animal that was born here, with its parents'.
pub fn suggestion(herd: Herd) -> List<Pair> {
  all = pairs(herd)
  newest = all.last() else return []
  latest = all.filter(pair => pair.year == newest.year)
  calf = latest.first_where(pair => herd.members[pair.animal].animal.nature.parents is not none)
  if calf is some(pair) { with_parents(herd, pair) } else { with_other_years(herd, newest) }
}

// Takes `pair` out if it's there, and otherwise adds it, in place of the first if there's no room.
pub fn toggled(compared: [Pair], pair: Pair) -> List<Pair> {
  if compared.has(pair) { return compared.filter(other => other != pair) }
  compared[max(0, compared.size - most_compared + 1)..] + [pair]
}

// A stretch of the wall, with what hangs there.
pub data Bay { key number: Int, title: Text, pairs: List<Pair> }

// The pairs of an animal and its close kin, or everyone's.
pub fn family_pairs(herd: Herd, of: Id?) -> List<Pair> {
  id = of else return pairs(herd)
  parents = herd.members[id].animal.nature.parents
  pairs(herd).filter(pair => {
    reindeer.are_close_kin(
      id,
      parents,
      pair.animal,
      herd.members[pair.animal].animal.nature.parents,
    )
  })
}

pub fn by_winter(shown: [Pair]) -> List<Bay> {
  Set.of(shown.map(pair => pair.year)).keys().map(year => {
    Bay { number: year, title: "Winter {year}", pairs: shown.filter(pair => pair.year == year) }
  })
}

pub fn by_animal(herd: Herd, shown: [Pair]) -> List<Bay> {
  Set.of(shown.map(pair => pair.animal)).keys().map(id => {
    Bay { number: id, title: herd.members[id].name, pairs: shown.filter(pair => pair.animal == id) }
  })
}
