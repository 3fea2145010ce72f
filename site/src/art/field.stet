// Where the animals stand. Here x runs from 0 to 1 across the picture, whatever its shape, and y is
// in the ground's units.
import ../rules/grazing { Pasture }
import ../rules/herd { Herd }
import ../rules/reindeer { Id }
import ./point { Point }

// `facing` is 1 for right and -1 for left, and `pace` is 0 for an animal that's standing still.
pub data Walker { at: Point, facing: F64, pace: F64 = 0.0 }

// Where each animal is headed. Companions stand together, face to face.
pub fn places(herd: Herd) -> Map<Id, Walker> {
  var found = Map<Id, Walker>()
  for column, pasture in Pasture.all {
    here = herd.at_home().filter(id => herd.members[id].care.pasture == pasture)
    in_order = here.sorted_by(id => match herd.members[id].care.companion {
      some(other) => (0, min(id, other))
      none => (1, id)
    })

    for rank, id in in_order {
      across = 0.06 + 0.88 * (F64(rank) + 0.5) / F64(here.size)
      at = Point { x: (F64(column) + across) / 4.0, y: if rank % 2 == 0 { 256.0 } else { 238.0 } }
      found[id] = Walker { at, facing: if rank % 2 == 0 { 1.0 } else { -1.0 } }
    }
  }

  found
}

// Walks everyone toward their places for `seconds`. A newcomer is simply there.
pub fn walk(walkers: Map<Id, Walker>, goals: Map<Id, Walker>, seconds: F64) -> Map<Id, Walker> {
  var moved = Map<Id, Walker>()
  for id, goal in goals {
    moved[id] = (walkers.get(id) else goal).toward(goal, seconds)
  }

  moved
}

fn Walker.toward(self, goal: Walker, seconds: F64) -> Walker {
  gap = goal.at.x - @at.x
  left = gap.abs() + (goal.at.y - @at.y).abs() / 1000.0
  stride = seconds * min(0.03 + 2.0 * left, 0.32)
  if left <= stride { return goal }
  Walker {
    at: @at.toward(goal.at, stride / left),
    facing: if gap < 0.0 { -1.0 } else { 1.0 },
    pace: min(1.0, 0.3 + left * 20.0),
  }
}
