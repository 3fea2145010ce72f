// Where the animals stand. Here x runs from 0 to 1 across the picture, whatever its shape, and y is
// in the ground's units.
import ../rules/grazing { Pasture }
import ../rules/herd { Herd }
import ../rules/reindeer { Id }
import ./ground
import ./point { Point }

const body_height = 36.0
const reach = 58.0

// `facing` is 1 for right and -1 for left, and `pace` is 0 for an animal that's standing still.
pub data Walker { at: Point, facing: F64, pace: F64 = 0.0 }

// Where each animal is headed. Companions stand together, face to face.
pub fn places(herd: Herd) -> Map<Id, Walker> {
  var found = Map<Id, Walker>()
  for column, pasture in Pasture.all {
    here = herd.at_home().filter(id => herd.members[id].care.pasture == pasture)
    in_order = here.sorted_by(id => match herd.members[id].care.companion {
      some(other) => (0, min(id, other))
      none => (1, id)
    })

    for rank, id in in_order {
      across = 0.06 + 0.88 * (F64(rank) + 0.5) / F64(here.size)
      at = Point { x: (F64(column) + across) / 4.0, y: if rank % 2 == 0 { 250.0 } else { 233.0 } }
      found[id] = Walker { at, facing: if rank % 2 == 0 { 1.0 } else { -1.0 } }
    }
  }

  found
}

// Walks everyone toward their places for `seconds`. A newcomer is simply there.
pub fn walk(walkers: Map<Id, Walker>, goals: Map<Id, Walker>, seconds: F64) -> Map<Id, Walker> {
  var moved = Map<Id, Walker>()
  for id, goal in goals {
    moved[id] = (walkers.get(id) else goal).toward(goal, seconds)
  }

  moved
}

fn Walker.toward(self, goal: Walker, seconds: F64) -> Walker {
  gap = goal.at.x - @at.x
  left = gap.abs() + (goal.at.y - @at.y).abs() / 1000.0
  stride = seconds * min(0.03 + 2.0 * left, 0.32)
  if left <= stride { return goal }
  Walker {
    at: @at.toward(goal.at, stride / left),
    facing: if gap < 0.0 { -1.0 } else { 1.0 },
    pace: min(1.0, 0.3 + left * 20.0),
  }
}

// The pasture at `point`, or none if that's outside the picture.
pub fn pasture_at(point: Point) -> Pasture? {
  if not (0.0 <= point.x < 1.0 and 0.0 <= point.y <= ground.height) { return none }
  Pasture.all[(point.x * 4.0).floor().to_int_clamped()]
}

// The nearest animal that's within reach of `point`, in a picture that's `width` units across.
pub fn animal_at(walkers: Map<Id, Walker>, point: Point, width: F64) -> Id? {
  within = walkers.keys().filter(id => walkers[id].distance(point, width) < reach)
  within.min_by(id => walkers[id].distance(point, width).to_int_clamped())
}

// This is measured from the middle of the animal's body.
fn Walker.distance(self, point: Point, width: F64) -> F64 {
  ((point.x - @at.x) * width).hypot(point.y - @at.y + body_height)
}

// The animal as it's led along by a pointer at `point`. Its feet stay on the ground.
pub fn Walker.led_to(self, point: Point) -> Walker {
  at = Point { x: point.x.clamp(0.03, 0.97), y: (point.y + body_height).clamp(215.0, 270.0) }
  facing = if at.x == @at.x { @facing } else { (at.x - @at.x).sign() }
  Walker { at, facing, pace: 1.0 }
}
