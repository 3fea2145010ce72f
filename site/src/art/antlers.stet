// Paints antlers, in velvet or as bare bone.
import browser
import math { pi, tau }
import ../rules/bumps { Side }
import ../rules/grazing { Pasture }
import ../rules/reindeer { Reindeer }
import ./color { Color }
import ./brush { Pen, placed }
import ./point { Point }
import ./shape { Joint, Limb, Shape, shape_of }

pub data Rack { left: Shape, right: Shape }

pub const quirk_color = Color(0xff7a8a)

const velvet_color = Color(0x7d6252)
const velvet_thickness = 0.55

// How far each antler stands from the middle of the forehead.
const stump_offset = 5.0

// Bone takes a tint from the pasture that fed it.
pub table stain(pasture: Pasture) -> Color {
  :shore => Color(0xc9d6d6)
  :mire  => Color(0xcb9a72)
  :birch => Color(0xead096)
  :fell  => Color(0xefe8d6)
}

// The antlers that an animal is carrying, as they were after `weeks` of the summer.
pub fn Rack.of(animal: Reindeer, weeks: F64) -> Rack {
  Rack { left: shape_of(animal.left, weeks: weeks), right: shape_of(animal.right, weeks: weeks) }
}

// Draws each side in its place. The animal faces us, so its left antler is on our right.
pub fn Rack.each_side(self, pen: Pen, draw: fn(Shape, Side)) {
  placed(pen, Point { x: stump_offset, y: 0.0 }, 1.0, 1.0, () => draw(@left, :left))
  placed(pen, Point { x: -stump_offset, y: 0.0 }, -1.0, 1.0, () => draw(@right, :right))
}

// How far the pair reaches from the middle, and how far up.
pub fn Rack.extent(self) -> (F64, F64) {
  (left, right) = (@left.extent(), @right.extent())
  (stump_offset + max(left.0, right.0), max(left.1, right.1))
}

// `velvet` runs from 1 for a growing antler down to 0 for a bare one.
pub fn paint(pen: Pen, shape: Shape, velvet: F64 = 0.0) {
  padding = velvet * velvet_thickness
  fill_outline(pen, shape, padding + 0.4, Color(0x2a1c1a).css())
  for limb in shape.limbs { paint_web(pen, shape, limb, velvet) }
  for limb in reverse shape.limbs { paint_limb(pen, limb, velvet) }
  for limb in shape.limbs {
    trace_limb(pen, limb, -0.8, -0.25, padding)
    pen.fill_style = "rgb(60 30 20 / 0.24)"
    pen.fill()
    trace_limb(pen, limb, 0.15, 0.6, padding)
    pen.fill_style = "rgb(255 246 226 / {0.36 - 0.16 * velvet})"
    pen.fill()
  }
}

// Paints the whole antler in one color, `padding` thicker than it is.
pub fn fill_outline(pen: Pen, shape: Shape, padding: F64, style: Str) {
  pen.fill_style = style
  for limb in shape.limbs {
    trace_limb(pen, limb, -1.0, 1.0, padding)
    pen.fill()
    trace_web(pen, shape, limb)
    pen.fill()
  }
}

// Rings each quirk, less boldly as it fades. A dark edge keeps the ring clear against a pink sky.
pub fn paint_marks(pen: Pen, shape: Shape, line_width: F64) {
  for mark in shape.marks {
    boldness = 0.3 + 0.7 * F64(mark.quirk.strength) / 100.0
    pen.begin_path()
    pen.arc(mark.at.x, mark.at.y, 8, 0, tau)
    for (color, width) in [(quirk_color.darker(0.65), 2.2), (quirk_color, 1.0)] {
      pen.stroke_style = color.css(alpha: boldness)
      pen.line_width = width * line_width
      pen.stroke()
    }
  }
}

fn surface(joint: Joint, velvet: F64) -> Color {
  stain(joint.diet.pasture).mix(velvet_color, 0.7 * velvet)
}

fn paint_limb(pen: Pen, limb: Limb, velvet: F64) {
  var color = surface(limb.joints[0], velvet)
  for index in 1..limb.joints.size {
    (from, to) = (limb.joints[index - 1], limb.joints[index])
    color = color.mix(surface(to, velvet), 0.4)
    pen.stroke_style = color.css()
    pen.line_width = from.radius + to.radius + 2.0 * velvet * velvet_thickness
    pen.begin_path()
    pen.move_to(from.at.x, from.at.y)
    pen.line_to(to.at.x, to.at.y)
    pen.stroke()
  }
}

fn paint_web(pen: Pen, shape: Shape, limb: Limb, velvet: F64) {
  trace_web(pen, shape, limb)
  pen.fill_style = surface(limb.joints[0], velvet).darker(0.1).css()
  pen.fill()
}

// Traces a strip along a limb. `from` and `to` run across it, from -1 at one edge to 1 at the
// other.
fn trace_limb(pen: Pen, limb: Limb, from: F64, to: F64, padding: F64) {
  pen.begin_path()
  if limb.joints.size < 2 { return }
  for joint in limb.joints {
    edge = joint.at.step(joint.heading + 90.0, from * (joint.radius + padding))
    pen.line_to(edge.x, edge.y)
  }

  tip = limb.joints[limb.joints.size - 1]
  facing = tip.heading.to_radians()
  pen.arc(tip.at.x, tip.at.y, (tip.radius + padding) * (to - from) / 2.0, facing + pi, facing + tau)
  for joint in reverse limb.joints {
    edge = joint.at.step(joint.heading + 90.0, to * (joint.radius + padding))
    pen.line_to(edge.x, edge.y)
  }
}

// Traces the flat bone in the crook between a limb and its parent.
fn trace_web(pen: Pen, shape: Shape, limb: Limb) {
  pen.begin_path()
  (parent, fork) = limb.root else return
  stem = shape.limbs[parent].joints[fork..]
  reach = 4.0 + 1.6 * shape.palm
  (ours, theirs) = (lower_part(limb.joints, reach), lower_part(stem, reach))
  for joint in reverse theirs { pen.line_to(joint.at.x, joint.at.y) }
  for joint in ours { pen.line_to(joint.at.x, joint.at.y) }
  end = theirs[theirs.size - 1].at
  hollow = end.toward(ours[ours.size - 1].at, 0.5).toward(stem[0].at, 0.75 - 0.04 * shape.palm)
  pen.quadratic_curve_to(hollow.x, hollow.y, end.x, end.y)
}

fn lower_part(joints: [Joint], reach: F64) -> [Joint] {
  joints[..joints.count(joint => joint.along - joints[0].along <= reach)]
}
