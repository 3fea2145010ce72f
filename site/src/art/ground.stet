// The four pastures, side by side from the sea up to the fell.
import browser
import ../rules/grazing { Pasture }
import ./brush { Pen, fill, oval, placed, stroke, use_gradient }
import ./color { Color }
import ./light { Light }
import ./point { Point, between, noise }

pub const height = 300.0
pub const horizon = 132.0

const boulder = "M-12 0 L-10 -7 L-3 -12 L7 -10 L12 -3 L12 0 Z"
const boulder_top = "M-3 -12 L7 -10 L12 -3 L3 -6 L-10 -7 Z"
const trunk = "M0 0 C2 -25 -3 -50 1 -88"

const boughs =
  "M0 -38 Q-10 -46 -17 -64 M0 -48 Q10 -55 16 -72 M0 -62 Q-6 -70 -8 -84 M0 -68 Q6 -74 8 -88"

const bark_marks = "M-1 -8 H1.5 M0 -19 H2 M-2 -29 H0 M-1 -43 H1"
const tuft = "M0 0 Q-1 -4 -4 -7 M0 0 V-9 M0 0 Q1 -4 4 -7"

pub fn paint(pen: Pen, width: F64, light: Light) {
  quarter = width / 4.0
  paint_land(pen, width, light)
  paint_shore(pen, quarter, light)
  placed(pen, Point { x: quarter, y: 0.0 }, 1.0, 1.0, () => paint_mire(pen, quarter, light))
  placed(pen, Point { x: 3.0 * quarter, y: 0.0 }, 1.0, 1.0, () => paint_fell(pen, quarter, light))
  paint_grass(pen, width, light)
  placed(pen, Point { x: 2.0 * quarter, y: 0.0 }, 1.0, 1.0, () => paint_wood(pen, quarter, light))
}

fn turf(pasture: Pasture, light: Light) -> Color {
  match pasture {
    :shore => light.tone(0xb9a67e, 0x8f7566, 0x7f9bbd)
    :mire => light.tone(0x7d8445, 0x9a6232, 0x86a3c4)
    :birch => light.tone(0x4f7243, 0x74602f, 0x7894b8)
    :fell => light.tone(0x96937a, 0x96483c, 0x93afcd)
  }
}

// The land starts at the water's edge, and climbs at the far end.
fn paint_land(pen: Pen, width: F64, light: Light) {
  use_gradient(pen, horizon, 215.0, [
    light.tone(0xf0c49c, 0xd08060, 0x39607f), light.tone(0x4f7696, 0x3e3f66, 0x4d7196),
  ])
  pen.fill_rect(0, horizon, width / 3.0, height - horizon)

  colors = pen.create_linear_gradient(0, 0, width, 0)
  for index, pasture in Pasture.all {
    for edge in [0.2, 0.8] {
      colors.add_color_stop((F64(index) + edge) / 4.0, turf(pasture, light).css())
    }
  }

  pen.fill_style = colors
  pen.begin_path()
  pen.move_to(0, 212)
  pen.bezier_curve_to(width * 0.12, 204, width * 0.22, 180, width * 0.19, 160)
  pen.bezier_curve_to(width * 0.17, 145, width * 0.24, 136, width * 0.3, horizon)
  pen.line_to(width * 0.68, horizon)
  pen.bezier_curve_to(width * 0.8, horizon, width * 0.86, 96, width, 104)
  pen.line_to(width, height)
  pen.line_to(0, height)
  pen.fill()

  // The low sun hazes the distance, and leaves the foreground in shade.
  haze = pen.create_linear_gradient(0, 100, 0, height)
  glare = light.tone(0xffcf9a, 0xe8906a, 0x3d5c7e)
  haze.add_color_stop(0.1, glare.css(alpha: 0.5))
  haze.add_color_stop(0.55, glare.css(alpha: 0.0))
  haze.add_color_stop(1, "rgb(24 24 56 / 0.3)")
  pen.fill_style = haze
  pen.fill()
}

// Calls `draw` for things that are strewn over a strip of ground, from the back to the front. Each
// is drawn at the origin, and gets a number from 0 to 1 to vary it by.
fn strew(pen: Pen, seed: Int, count: F64, width: F64, back: F64, front: F64, draw: fn(F64)) {
  for index in 0..count.to_int_clamped() {
    y = between(back, front, F64(index) / count)
    size = 0.45 + 0.9 * (y - horizon) / (height - horizon)

    // Steps of the golden ratio cover the width evenly, without making rows.
    x = width * (noise(seed, 0) + F64(index) * 0.618).floor_mod(1.0)
    placed(pen, Point { x, y }, size, size, () => draw(noise(seed, index)))
  }
}

fn paint_shore(pen: Pen, width: F64, light: Light) {
  strew(pen, 11, 22.0, width * 0.62, 138.0, 186.0, chance => {
    swell = (light.seconds * 0.8 + chance * 20.0).sin()
    oval(
      pen,
      4.0 * swell,
      0.0,
      12.0 + 16.0 * chance,
      0.8,
      Color(0xffeccc),
      alpha: (0.3 + 0.2 * swell) * (1.0 - light.winter),
    )
  })

  kelp = light.tone(0x5e5a30, 0x4c3a28, 0x7592b5)
  strew(pen, 12, width / 24.0, width * 0.9, 218.0, 294.0, chance => {
    if chance < 0.2 {
      stroke(pen, "M-16 0 L14 -3 M4 -2 L11 -9", light.tone(0xe6d9c0, 0xbfa590, 0xb4c9e0), 2.6)
    } else {
      stroke(pen, "M-9 0 Q-5 -3 0 0 T9 0 M-4 2 Q0 4 5 2", kelp, 1.5, alpha: 0.8)
    }
  })
}

fn paint_mire(pen: Pen, width: F64, light: Light) {
  strew(pen, 21, 9.0, width * 0.9, 144.0, 292.0, chance => {
    size = width * (0.05 + 0.07 * chance)
    oval(pen, 12.0, 0.0, size + 2.0, 5.4, turf(:mire, light).darker(0.25))
    oval(pen, 12.0, 0.6, size, 4.2, light.tone(0x9fb0c8, 0x84668a, 0x5f8fae))
  })

  strew(pen, 22, width / 7.0, width, 150.0, 300.0, chance => {
    sway = (light.seconds + chance * 9.0).sin()
    oval(pen, sway, -7.0, 1.7, 1.4, Color(0xfff6e8), alpha: 0.9 - 0.6 * light.autumn)
  })

  is_buzzing = light.weeks > 3.9 and light.weeks < 8.0
  if not is_buzzing { return }
  strew(pen, 23, 40.0, width, 150.0, 215.0, chance => {
    turn = light.seconds * (2.0 + 2.0 * chance) + chance * 40.0
    oval(pen, 9.0 * turn.sin(), 6.0 * (turn * 1.3).cos(), 0.9, 0.9, Color(0x2a2020), alpha: 0.7)
  })
}

fn paint_fell(pen: Pen, width: F64, light: Light) {
  strew(pen, 41, width / 10.0, width, 140.0, 298.0, chance => {
    oval(
      pen,
      0.0,
      0.0,
      6.0 + 12.0 * chance,
      2.2,
      light.tone(0xd5d6b4, 0xd08a48, 0xb4c9e0),
      alpha: 0.55,
    )
  })

  stone = light.tone(0x6c6772, 0x54444f, 0x4a6385)
  strew(pen, 42, 11.0, width, 134.0, 290.0, _ => {
    fill(pen, boulder, stone)
    fill(pen, boulder_top, light.tone(0xa89a98, 0x8a6a68, 0xc5d8ec))
  })
}

fn paint_grass(pen: Pen, width: F64, light: Light) {
  color = light.tone(0x34502f, 0x4d3020, 0x50688a)
  placed(pen, Point { x: width * 0.24, y: 0.0 }, 1.0, 1.0, () => {
    strew(
      pen,
      51,
      width / 18.0,
      width * 0.56,
      146.0,
      304.0,
      _ => stroke(pen, tuft, color, 0.9, alpha: 0.5),
    )
  })
}

fn paint_wood(pen: Pen, width: F64, light: Light) {
  strew(pen, 31, width / 17.0, width, 138.0, 205.0, chance => {
    size = 1.0 + 0.45 * chance
    placed(pen, Point { x: 0.0, y: 0.0 }, size, size, () => paint_birch(pen, chance, light))
  })
}

fn paint_birch(pen: Pen, chance: F64, light: Light) {
  bark = light.tone(0xf3e8d6, 0xe2c4b0, 0xb9cbe2)
  stroke(pen, boughs, bark.darker(0.2), 1.2)
  stroke(pen, trunk, bark, 3.4)
  stroke(pen, bark_marks, Color(0x30282c), 1.1)
  leaves =
    light.tone(0x5f8a44, 0xd98f2b, 0xd98f2b).mix(light.tone(0xa9b856, 0xf0c040, 0xf0c040), chance)
  sway = 1.2 * (light.seconds * 0.9 + chance * 12.0).sin()
  for index, (x, y) in [(-13.0, -60.0), (13.0, -67.0), (-7.0, -78.0), (4.0, -88.0)] {
    shade = leaves.darker(0.24 - 0.08 * F64(index))
    oval(pen, x + sway, y, 13.0, 11.0, shade, alpha: 0.92 * (1.0 - light.winter))
  }
}
