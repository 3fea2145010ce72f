// The whole range, with the herd on it and the sun's path above.
import browser
import math { pi }
import ../rules/care { Member }
import ../rules/grazing { Lick, summer_weeks }
import ../rules/herd { Herd }
import ../rules/reindeer { Id }
import ./brush { Pen, fill, fit, oval, placed, start }
import ./color { Color }
import ./face
import ./field { Walker }
import ./figure { Pose }
import ./ground { height, horizon }
import ./light { Light }
import ./point { Point }
import ./sky

const gold = Color(0xffd98a)

pub fn paint(
  canvas: HTMLCanvasElement,
  herd: Herd,
  walkers: Map<Id, Walker>,
  chosen: Id,
  light: Light,
) {
  width = height * fit(canvas)
  pen = start(canvas, width) else return
  sky.paint(pen, width, horizon, light)
  paint_sun_path(pen, width, light)
  sky.paint_fells(pen, width, horizon, light)
  ground.paint(pen, width, light)

  from_back = walkers.keys().sorted_by(id => walkers[id].at.y.to_int_clamped())
  for id in from_back {
    if id == chosen { paint_ring(pen, walkers[id], width) }
    paint_member(pen, herd, id, walkers[id], width, light)
  }

  for id in from_back {
    paint_name(pen, herd.members[id].name, walkers[id], width, id == chosen)
  }

  sky.paint_snowfall(pen, width, height, light)
}

// As in a photograph of many exposures, each week leaves a sun behind. The row dips toward the
// fells at midsummer, and never touches them until autumn.
fn paint_sun_path(pen: Pen, width: F64, light: Light) {
  for week in 0..=summer_weeks {
    at = sun_at(F64(week), width)
    (radius, alpha) = if F64(week) <= light.weeks { (6.0, 0.5) } else { (1.6, 0.4) }
    oval(pen, at.x, at.y, radius, radius, Color(0xfff0c8), alpha: alpha * (1.0 - light.autumn))
  }

  now = sun_at(light.weeks, width)
  sky.paint_sun(pen, Point { x: now.x, y: now.y + 58.0 * light.autumn }, 12.0, light)
}

fn sun_at(weeks: F64, width: F64) -> Point {
  part = weeks / F64(summer_weeks)
  Point { x: width * (0.05 + 0.9 * part), y: 34.0 + 40.0 * (pi * part).sin() }
}

// How many of the picture's units there are to a centimeter. A narrow picture has smaller animals.
fn scale_for(width: F64) -> F64 { (width / 1900.0).clamp(0.34, 0.54) }

fn paint_ring(pen: Pen, walker: Walker, width: F64) {
  scale = scale_for(width)
  oval(pen, walker.at.x * width, walker.at.y, 88.0 * scale, 15.0 * scale, gold, alpha: 0.55)
}

fn paint_member(pen: Pen, herd: Herd, id: Id, walker: Walker, width: F64, light: Light) {
  member = herd.members[id]
  scale = scale_for(width) * face.size_at(member.animal.age())

  // Each animal grazes to a rhythm of its own.
  hunger = (3.0 * (light.seconds * 0.45 + F64(id) * 2.4 + 2.6).sin() - 1.5).clamp(0.0, 1.0)
  pose = Pose {
    swing: walker.pace * (light.seconds * 11.0).sin(),
    stoop: (1.0 - walker.pace) * (0.5 - 0.5 * (pi * hunger).cos()),
    antler_opacity: if herd.season == :winter { 1.0 - light.winter } else { 1.0 },
  }

  placed(
    pen,
    Point { x: walker.at.x * width, y: walker.at.y },
    scale * walker.facing,
    scale,
    () => {
      oval(pen, 0.0, 0.0, 66.0, 8.0, Color(0x1a1420), alpha: 0.25)
      if walker.pace == 0.0 { paint_lick(pen, member) }
      figure.paint(pen, member.animal, pose, light)
    },
  )
}

table lick_color(lick: Lick) -> Color? {
  :bare  => none
  :salt  => Color(0xf2b8b0)
  :chalk => Color(0xf7f3e8)
  :ash   => Color(0x585a66)
}

fn paint_lick(pen: Pen, member: Member) {
  color = lick_color(member.care.lick) else return
  fill(pen, "M88 2 V-13 H108 V2 Z", color.darker(0.18))
  fill(pen, "M88 -13 L93 -19 H112 L108 -13 Z", color)
  fill(pen, "M108 2 V-13 L112 -19 V-3 Z", color.darker(0.35))
}

fn paint_name(pen: Pen, name: Str, walker: Walker, width: F64, is_chosen: Bool) {
  (x, y) = (walker.at.x * width, walker.at.y + 19.0)
  pen.font = "600 13px system-ui, sans-serif"
  pen.text_align = :center
  pen.line_width = 3
  pen.stroke_style = "rgb(24 20 28 / 0.65)"
  pen.stroke_text(name, x, y)
  pen.fill_style = (if is_chosen { gold } else { Color(0xffffff) }).css()
  pen.fill_text(name, x, y)
}
