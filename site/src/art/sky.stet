// The sky and the far fells, which are behind both the pastures and the portrait.
import browser
import math { pi }
import ./brush { Pen, glow, oval, use_gradient }
import ./color { Color }
import ./light { Light }
import ./point { Point, noise }

pub fn paint(pen: Pen, width: F64, horizon: F64, light: Light) {
  use_gradient(pen, 0.0, horizon, [
    light.tone(0x2f4a7c, 0x23264d, 0x060b1e),
    light.tone(0x6d7aa6, 0x4d3c6b, 0x0b1a36),
    light.tone(0xe0a398, 0xad5a68, 0x14304f),
    light.tone(0xffd690, 0xf2955a, 0x2c5670),
  ])
  pen.fill_rect(0, 0, width, horizon + 40.0)
  if light.winter > 0.0 {
    paint_stars(pen, width, horizon, light)
    paint_aurora(pen, width, horizon, light)
  }

  paint_clouds(pen, width, horizon, light)
}

pub fn paint_sun(pen: Pen, at: Point, radius: F64, light: Light) {
  shine = 1.0 - light.winter
  glow(pen, at, radius * 9.0, light.tone(0xffe2a0, 0xff9a50, 0xff9a50), 0.8 * shine)
  oval(pen, at.x, at.y, radius, radius, light.tone(0xfff8dc, 0xffd190, 0xffd190), alpha: shine)
}

pub fn paint_fells(pen: Pen, width: F64, horizon: F64, light: Light) {
  paint_ridge(pen, width, horizon, 34.0, 1.0, light.tone(0xb48a98, 0x7d4d68, 0x3d5c7e))
  paint_ridge(pen, width, horizon + 5.0, 22.0, 4.3, light.tone(0x7c7189, 0x5a3d58, 0x2f4a6b))
}

fn paint_ridge(pen: Pen, width: F64, base: F64, height: F64, phase: F64, color: Color) {
  pen.begin_path()
  pen.move_to(0, base + 200.0)
  for step in 0..=(width / 6.0).ceil().to_int_clamped() {
    x = F64(step) * 6.0
    rise = 0.5 + 0.3 * (x / 83.0 + phase).sin() + 0.16 * (x / 31.0 + 2.0 * phase).sin()
    pen.line_to(x, base - height * (rise + 0.04 * (x / 9.0).sin()))
  }

  pen.line_to(width + 6.0, base + 200.0)
  pen.fill_style = color.css()
  pen.fill()
}

fn paint_clouds(pen: Pen, width: F64, horizon: F64, light: Light) {
  color = light.tone(0xffd9c0, 0xf0907a, 0x14304f)
  for index in 0..(width / 110.0).ceil().to_int_clamped() {
    drift = noise(1, index) * (width + 240.0) + light.seconds * (1.0 + noise(2, index))
    x = drift.floor_mod(width + 240.0) - 120.0
    y = horizon * (0.2 + 0.5 * noise(3, index))
    length = 45.0 + 60.0 * noise(4, index)
    oval(pen, x, y, length, 2.6, color, alpha: 0.2)
    oval(pen, x + 22.0, y + 4.0, length * 0.6, 1.8, color, alpha: 0.2)
  }
}

fn paint_stars(pen: Pen, width: F64, horizon: F64, light: Light) {
  for index in 0..(width * horizon / 1400.0).to_int_clamped() {
    twinkle = 0.6 + 0.4 * (light.seconds * 1.5 + F64(index)).sin()
    size = 0.4 + 0.6 * noise(5, index)
    (x, y) = (width * noise(6, index), horizon * noise(7, index))
    oval(pen, x, y, size, size, Color(0xffffff), alpha: light.winter * twinkle)
  }
}

// A curtain of upright rays, which all share one gradient.
fn paint_aurora(pen: Pen, width: F64, horizon: F64, light: Light) {
  ray = pen.create_linear_gradient(0, -1, 0, 0)
  ray.add_color_stop(0, "rgb(150 90 230 / 0)")
  ray.add_color_stop(0.55, "rgb(70 210 190 / 0.4)")
  ray.add_color_stop(0.92, "rgb(130 255 180 / 0.9)")
  ray.add_color_stop(1, "rgb(130 255 180 / 0)")
  time = light.seconds * 0.3
  for step in 0..=(width / 3.0).to_int_clamped() {
    x = F64(step) * 3.0
    hem = 0.55 + 0.13 * (x / 90.0 + time).sin() + 0.04 * (x / 27.0 - 1.7 * time).sin()
    brightness = 0.3 + 0.18 * (x / 57.0 - time).sin() + 0.05 * (x / 5.0 + pi * time).sin()
    brush.placed(pen, Point { x, y: horizon * hem }, 1.0, horizon * 0.5, () => {
      pen.global_alpha = light.winter * brightness
      pen.fill_style = ray
      pen.fill_rect(0, -1, 3, 1)
    })
  }
}

pub fn paint_snowfall(pen: Pen, width: F64, height: F64, light: Light) {
  if light.winter <= 0.0 { return }
  for index in 0..(width * height / 2600.0).to_int_clamped() {
    size = 0.6 + noise(8, index)
    x = width * noise(9, index) + 6.0 * (light.seconds * 0.7 + F64(index)).sin()
    y = (height * noise(10, index) + light.seconds * 11.0 * size).floor_mod(height)
    oval(pen, x, y, size, size, Color(0xffffff), alpha: 0.7 * light.winter)
  }
}
