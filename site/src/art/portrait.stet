// One animal from close by, with this year's antlers over a trace of last year's.
import browser
import ../rules/gallery { Pair }
import ../rules/herd { Herd }
import ../rules/reindeer { Id, Reindeer }
import ./antlers { Rack }
import ./brush { Pen, fit, glow, oval, placed, start }
import ./color { Color }
import ./face
import ./light { Light }
import ./plaque
import ./point { Point }
import ./shape { Limb, Shape }
import ./sky

const height = 300.0
const horizon = 250.0

// How many centimeters of the animal show below its antlers.
const bust = 58.0

const tip_color = Color(0xffe7a8)

pub fn paint(canvas: HTMLCanvasElement, herd: Herd, id: Id, light: Light) {
  width = height * fit(canvas)
  pen = start(canvas, width) else return
  sky.paint(pen, width, horizon, light)
  sky.paint_sun(
    pen,
    Point { x: width * 0.82, y: horizon - 44.0 + 26.0 * light.autumn },
    15.0,
    light,
  )
  sky.paint_fells(pen, width, horizon, light)

  animal = herd.members[id].animal
  rack = Rack.of(animal, light.weeks)
  earlier = plaque.rack_of(herd, Pair { animal: id, year: herd.year - 1 })
  size = face.size_at(animal.age())
  var zoom = zoom_for(rack, width, size)
  if earlier is some(last) { zoom = min(zoom, zoom_for(last, width, size)) }
  placed(pen, Point { x: width / 2.0, y: height - bust * size * zoom }, zoom, zoom, () => {
    if herd.season != :winter and earlier is some(last) {
      last.each_side(pen, (shape, _) => paint_trace(pen, shape))
    }

    paint_animal(pen, animal, rack, herd.season == :winter, light)
  })

  sky.paint_snowfall(pen, width, height, light)
}

// The view draws back as the antlers grow.
fn zoom_for(rack: Rack, width: F64, size: F64) -> F64 {
  (across, up) = rack.extent()
  min(width / (2.0 * max(across, 40.0) + 16.0), height / (max(up, 50.0) + bust * size + 14.0))
}

fn paint_animal(pen: Pen, animal: Reindeer, rack: Rack, is_shedding: Bool, light: Light) {
  size = face.size_at(animal.age())
  breath = Point { x: 0.0, y: 0.4 * (light.seconds * 1.3).sin() }
  placed(pen, breath, size, size, () => face.paint_chest(pen, animal.nature.coat))
  rack.each_side(pen, (shape, _) => {
    if is_shedding {
      paint_falling(pen, shape, light.winter)
    } else {
      paint_antler(pen, shape, light)
    }
  })

  placed(pen, Point { x: 0.0, y: 0.0 }, size, size, () => {
    face.paint_head(pen, animal.nature.coat, light.seconds)
  })

  rack.each_side(
    pen,
    (_, _) => oval(pen, 0.0, -0.4, 3.2, 1.9, face.fur(animal.nature.coat).darker(0.3)),
  )
}

fn paint_antler(pen: Pen, shape: Shape, light: Light) {
  antlers.paint(pen, shape, velvet: light.velvet())
  for limb in shape.limbs {
    if limb.is_soft and limb.joints.size > 1 { paint_soft_tip(pen, limb, light) }
  }

  antlers.paint_marks(pen, shape, 0.6)
}

fn paint_soft_tip(pen: Pen, limb: Limb, light: Light) {
  tip = limb.joints[limb.joints.size - 1]
  glow(pen, tip.at, 6.0, tip_color, 0.75 + 0.2 * (light.seconds * 2.0 + tip.along).sin())
  oval(pen, tip.at.x, tip.at.y, 0.8, 0.8, tip_color)
}

// `part` runs from 0, when the antler comes loose, to 1, when it has fallen out of the picture.
fn paint_falling(pen: Pen, shape: Shape, part: F64) {
  if part >= 1.0 { return }
  pen.save()
  pen.translate(30.0 * part, 220.0 * part * part)
  pen.rotate(1.3 * part)
  antlers.paint(pen, shape)
  pen.restore()
}

// It's all one path, so that the places where limbs meet aren't any brighter.
fn paint_trace(pen: Pen, shape: Shape) {
  pen.begin_path()
  for limb in shape.limbs {
    pen.move_to(limb.joints[0].at.x, limb.joints[0].at.y)
    for joint in limb.joints { pen.line_to(joint.at.x, joint.at.y) }
  }

  pen.stroke_style = "rgb(255 255 255 / 0.14)"
  pen.line_width = 1.6
  pen.stroke()
}
