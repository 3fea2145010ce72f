// Turns an antler's grams into lines, in centimeters. The base is at the origin, and x grows away
// from the animal's forehead, so the same shape serves for either side.
import ../rules/antler { Antler, Diet, Role }
import ../rules/bumps { Quirk }
import ../rules/grazing { Lick, Pasture, summer_weeks }
import ../rules/habits { Habits }
import ./point { Point, between, noise }

// A place along a limb. `along` and `grams` are both counted from the limb's base.
pub data Joint {
  at: Point,
  heading: F64,
  along: F64 = 0.0,
  grams: F64 = 0.0,
  radius: F64 = 0.0,
  diet: Diet,
}

// `root` is the limb that this one leaves, and the joint there.
pub data Limb { joints: List<Joint>, root: (Size, Size)?, is_soft: Bool }

// Where on the beam a quirk begins.
pub data Mark { quirk: Quirk, at: Point, along: F64 }

pub data Shape { limbs: List<Limb> = [], marks: List<Mark> = [], palm: F64 }

const longest_step = 2.0

// The shape that an antler had after `weeks` of its summer.
pub fn shape_of(antler: Antler, weeks: F64 = F64(summer_weeks)) -> Shape {
  var shape = Shape { palm: F64(antler.habits.palm) }
  if antler.diary.is_empty() { return shape }
  for index, branch in antler.branches {
    // Branches are listed as they sprouted, so none of the rest has appeared either.
    if branch.first_week >= antler.diary.size or F64(branch.first_week) > weeks { break }
    shape.add_limb(antler, index, weeks)
  }

  shape
}

fn Shape.add_limb(edit self, antler: Antler, index: Size, weeks: F64) {
  branch = antler.branches[index]
  root = branch.fork.map(fork => (fork.parent, @limbs[fork.parent].joint_at(fork.at)))
  course = course_of(antler, index, root.map(((limb, joint)) => @limbs[limb].joints[joint].heading))
  base = root.map(((limb, joint)) => @limbs[limb].joints[joint].at) else Point { x: 0.0, y: 0.0 }
  var joints: List<Joint> = [
    Joint { at: base, heading: course.heading(0.0), diet: antler.diary[branch.first_week] },
  ]
  var marks = List<Mark>()
  for offset, grams in branch.growth {
    week = branch.first_week + offset
    part = min(weeks - F64(week), 1.0)
    if part <= 0.0 { break }
    if branch.role == :beam {
      marks.append(marks_in(antler, week, joints[joints.size - 1]))
    }

    lengthen(edit joints, F64(grams), part, antler.diary[week], course, marks)
  }

  thicken(edit joints, marks)
  is_soft = weeks < F64(min(summer_weeks, branch.first_week + branch.role.growing_weeks))
  @limbs.push(Limb { joints, root, is_soft })
  @marks.append(marks)
}

fn marks_in(antler: Antler, week: Int, tip: Joint) -> List<Mark> {
  found = antler.quirks.filter(quirk => quirk.bump.week == week)
  found.map(quirk => Mark { quirk, at: tip.at, along: tip.along })
}

fn Limb.joint_at(self, grams: Int) -> Size {
  @joints.find_where(joint => joint.grams >= F64(grams)) else (@joints.size - 1)
}

// Adds the first `part` of one week's growth. The steps are laid out for the whole week, so that
// what has already been drawn stays still while the tip moves on.
fn lengthen(
  edit joints: List<Joint>,
  grams: F64,
  part: F64,
  diet: Diet,
  course: Course,
  marks: [Mark],
) {
  before = joints[joints.size - 1].grams
  length = (course.length(before + grams) - course.length(before)) * stretch(diet.lick)
  steps = (length / longest_step).ceil()
  for step in 0..(steps * part).ceil().to_int_clamped() {
    taken = min(steps * part - F64(step), 1.0) / steps
    tip = copy joints[joints.size - 1]
    heading = course.heading(tip.along) + marks.sum(mark => mark.bend(tip.along))
    joints.push(Joint {
      at: tip.at.step(heading, length * taken),
      heading,
      along: tip.along + length * taken,
      grams: tip.grams + grams * taken,
      diet,
    })
  }
}

table stretch(lick: Lick) -> F64 {
  :salt  => 1.18
  :chalk => 0.85
  else   => 1.0
}

fn thicken(edit joints: List<Joint>, marks: [Mark]) {
  length = joints[joints.size - 1].along
  var girth = 1.0 / stretch(joints[0].diet.lick)
  for edit joint in joints {
    girth = between(girth, 1.0 / stretch(joint.diet.lick), 0.3)
    taper = 0.15 + 0.36 * (length - joint.along).pow(0.38)
    joint.radius = taper * girth + marks.sum(mark => mark.swelling(joint.along))
  }
}

fn Mark.strength(self) -> F64 { F64(@quirk.strength) / 100.0 }

// How far a quirk turns the beam from its course, in degrees. It turns inward first, which keeps
// a quirk near the base from hiding behind the head.
fn Mark.bend(self, along: F64) -> F64 {
  past = along - @along
  turn = match @quirk.bump.kind {
    :kink => if past < 7.0 { -70.0 } else { 55.0 * (-(past - 7.0) / 9.0).exp() }
    :wave => -65.0 * (past * 0.45).cos() * (-past / 26.0).exp()
    :burl => 0.0
  }

  turn * @strength()
}

fn Mark.swelling(self, along: F64) -> F64 {
  size = if @quirk.bump.kind == :burl { 3.4 } else { 0.7 }
  size * @strength() * (-((along - @along) / 3.4).powi(2)).exp()
}

// The way that a limb heads, if nothing has knocked it. A beam leans out, and then hooks in. A tine
// leaves its parent at an angle, and then settles toward another.
type Course = beam(lean: F64, hook: F64, sway: F64) | tine(from: F64, to: F64)

// A heavier limb is thicker too, so its length doesn't keep pace with its weight.
fn Course.length(self, grams: F64) -> F64 {
  if self is :beam(_, _, _) { 0.9 * grams.pow(0.76) } else { 2.0 * grams.pow(0.66) }
}

fn Course.heading(self, along: F64) -> F64 {
  match self {
    :beam(lean, hook, sway) => {
      part = min(along / 105.0, 1.0)
      rising = 0.45 * (-along / 7.0).exp()
      lean * (1.0 - 0.85 * part - rising) - hook * part.powi(2) + 4.0 * (along / 11.0 + sway).sin()
    }
    :tine(from, to) => between(to, from, (-along / 17.0).exp())
  }
}

fn course_of(antler: Antler, index: Size, parent_heading: F64?) -> Course {
  Habits { spread, curl, .. } = antler.habits
  wobble = 2.0 * noise(antler.seed, index) - 1.0
  parent = parent_heading
    else return :beam(30.0 + 5.2 * F64(spread) + 2.0 * wobble, 7.5 * F64(curl) - 12.0, 3.0 * wobble)

  branch = antler.branches[index]
  elders = antler.branches[..index].count(other => other.fork?.parent == branch.fork?.parent)
  from = parent + turn_of(branch.role, elders % 2 == 0) + 9.0 * wobble

  // Tines reach for the light, and the more so in an animal whose beams curl.
  :tine(from, from * (0.75 - 0.08 * F64(curl)))
}

// How a tine turns from its parent, where a positive angle is outward. Neighbors take turns.
table turn_of(role: Role, is_even: Bool) -> F64 {
  :brow  | _     => -78.0
  :bez   | _     => 56.0
  :back  | _     => -62.0
  :crown | true  => -46.0
  :crown | false => 58.0
  _      | true  => -44.0
  _      | false => 42.0
}

pub fn Shape.beam_length(self) -> F64 { @limbs.first()?.joints.last()?.along else 0.0 }

// How far the shape reaches outward, and how far up.
pub fn Shape.extent(self) -> (F64, F64) {
  var width = 0.0, height = 0.0
  for limb in @limbs {
    for joint in limb.joints {
      width = max(width, joint.at.x + joint.radius)
      height = max(height, joint.radius - joint.at.y)
    }
  }

  (width, height)
}
