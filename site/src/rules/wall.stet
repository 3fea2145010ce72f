// The wall where shed antlers are kept.
import json { Json }
import ./antler { Antler }
import ./bumps { Side }
import ./reindeer { Id }

pub data Label { animal: Id, side: Side, year: Int }
pub data Shed { label: Label, antler: Antler }

pub type Wall { pub readonly sheds: List<Shed> = [] }
  // The order keeps the labels apart, and is quick to check when a saved wall is read.
  claim every at in 1..@sheds.size { @sheds[at - 1].label.is_before(@sheds[at].label) }

  // Once an antler is up, it's never changed, moved or taken down.
  claim every method { @sheds.starts_with(old @sheds) }

Label is Json
Shed is Json
pub Wall is Json

pub fn Wall.new() -> Wall { Wall {} }

// Antlers hang in order of year, then of animal, with the left before the right.
pub fn Label.is_before(self, other: Label) -> Bool {
  (@year, @animal, Int(@side)) < (other.year, other.animal, Int(other.side))
}

// No two antlers hang under the same animal, side and year.
pub proof fn labels_differ(wall: Wall, earlier: Size, later: Size) {
  require earlier < later < wall.sheds.size
  claim wall.sheds[earlier].label != wall.sheds[later].label
  claim wall.sheds[earlier].label.is_before(wall.sheds[later].label)

  if earlier + 1 < later { labels_differ(wall, earlier, later - 1) }
}

pub spec fn Wall.holds(self, label: Label, antler: Antler) -> Bool {
  any shed in @sheds { shed.label == label and shed.antler == antler }
}

pub fn Wall.hang(edit self, label: Label, antler: Antler) {
  proved require every shed in @sheds { shed.label.is_before(label) }
  claim @sheds == old @sheds + [Shed { label, antler }]

  @sheds.push(Shed { label, antler })
}

pub fn Wall.find(self, label: Label) -> read Antler? {
  claim if result is some(antler) { @holds(label, antler) }
  claim (result is none) == every shed in @sheds { shed.label != label }

  index = try @sheds.find_where(shed => shed.label == label)
  @sheds[index].antler
}

// Those of `sheds` that don't hang here, just as they are and under the same label.
pub fn Wall.lacks(self, sheds: [Shed]) -> List<Shed> {
  claim every shed in sheds { result.has(shed) != @holds(shed.label, shed.antler) }
  claim result.size == sheds.count(shed => not @holds(shed.label, shed.antler))

  sheds.filter(shed => not @sheds.has(shed))
}
