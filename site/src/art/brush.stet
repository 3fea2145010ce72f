// The few canvas steps that every drawing uses.
import browser
import math { tau }
import ./color { Color }
import ./point { Point }

pub type Pen = CanvasRenderingContext2D

// Wipes a canvas, and scales its pen so that the canvas is `width` units across.
pub fn start(canvas: HTMLCanvasElement, width: F64) -> Pen? {
  pen = try canvas.get_context("2d")
  pen.reset()
  scale = F64(canvas.width) / width
  pen.scale(scale, scale)
  pen.line_cap = :round
  pen.line_join = :round
  pen
}

// Draws with the origin moved to `at`, and then puts the pen back as it was.
pub fn placed(pen: Pen, at: Point, scale_x: F64, scale_y: F64, draw: fn()) {
  pen.save()
  pen.translate(at.x, at.y)
  pen.scale(scale_x, scale_y)
  draw()
  pen.restore()
}

// `outline` is written as an SVG path is.
pub fn fill(pen: Pen, outline: Str, color: Color, alpha: F64 = 1.0) {
  pen.fill_style = color.css(alpha: alpha)
  pen.fill(Path2D(outline))
}

pub fn stroke(pen: Pen, outline: Str, color: Color, width: F64, alpha: F64 = 1.0) {
  pen.stroke_style = color.css(alpha: alpha)
  pen.line_width = width
  pen.stroke(Path2D(outline))
}

pub fn oval(pen: Pen, x: F64, y: F64, across: F64, down: F64, color: Color, alpha: F64 = 1.0) {
  pen.fill_style = color.css(alpha: alpha)
  pen.begin_path()
  pen.ellipse(x, y, across, down, 0, 0, tau)
  pen.fill()
}

pub fn glow(pen: Pen, at: Point, radius: F64, color: Color, alpha: F64) {
  light = pen.create_radial_gradient(at.x, at.y, 0, at.x, at.y, radius)
  light.add_color_stop(0, color.css(alpha: alpha))
  light.add_color_stop(0.35, color.css(alpha: alpha * 0.35))
  light.add_color_stop(1, color.css(alpha: 0.0))
  pen.fill_style = light
  pen.fill_rect(at.x - radius, at.y - radius, 2.0 * radius, 2.0 * radius)
}

// Sets the pen to fill with `colors`, spaced evenly from `top` to `bottom`.
pub fn use_gradient(pen: Pen, top: F64, bottom: F64, colors: [Color]) {
  gradient = pen.create_linear_gradient(0, top, 0, bottom)
  for index, color in colors {
    gradient.add_color_stop(F64(index) / F64(colors.size - 1), color.css())
  }

  pen.fill_style = gradient
}

// Matches a canvas's pixels to its size on the screen, and gives its width divided by its height.
pub fn fit(canvas: HTMLCanvasElement) -> F64 {
  density = min(window.device_pixel_ratio, 2.0)
  width = (F64(canvas.client_width) * density).to_int_clamped(1, 4096)
  height = (F64(canvas.client_height) * density).to_int_clamped(1, 4096)
  if canvas.width != width { canvas.width = width }
  if canvas.height != height { canvas.height = height }
  F64(width) / F64(height)
}
