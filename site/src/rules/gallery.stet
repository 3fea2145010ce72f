// Ways of looking along the wall.
import ./antler { Antler }
import ./bumps { Side }
import ./herd { Herd }
import ./reindeer { Id }
import ./wall { Label }

// Names the two antlers that one animal shed in one winter.
pub data Pair { animal: Id, year: Int }

// Every pair on the wall, from the oldest.
pub fn pairs(herd: Herd) -> List<Pair> {
  lefts = herd.wall.sheds.map(shed => shed.label).filter(label => label.side == :left)
  lefts.map(label => Pair { animal: label.animal, year: label.year })
}

pub fn Pair.antler(self, herd: Herd, side: Side) -> read Antler? {
  herd.wall.find(Label { animal: @animal, side, year: @year })
}

pub fn Pair.age(self, herd: Herd) -> Int { @year - herd.members[@animal].animal.nature.born }
