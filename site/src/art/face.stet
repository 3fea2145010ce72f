// A reindeer's head and chest from the front, in centimeters from the spot between its antlers.
// Each outline is the half that's on our right, and is drawn again in a mirror.
import browser
import ../rules/reindeer { Coat }
import ./brush { Pen, fill, oval, placed, stroke }
import ./color { Color }
import ./point { Point }

pub const cream = Color(0xefe4d0)

const ink = Color(0x1d1518)

const shoulders = "M-.3 12 L12 14 C19 28 20 42 27 54 C36 64 40 84 40 120 L-.3 120 Z"
const ruff = "M-.3 18 L13 20 C17 29 20 39 20.5 50 L18 47.5 C18.5 54 17 60 15 65 L13.5 60.5 C12.5 67 10 73 7.5 77 L6.5 72 C5 78 2.5 83 -.3 87 Z"
const ear = "M9 5 C14 -1 22 -2.5 28.5 0 C26 8 19 12.5 11 12 Z"
const inner_ear = "M13 7 C16.5 2.5 21 1.2 25 1.6 C22.5 6.5 18 9.5 13 9.8 Z"

const skull =
  "M-.3 -2.5 C5 -3.5 10 -2 12 4 C14 9 14.8 14 13.4 19 C12 24 9.8 28 9.2 35 C9 42 5 44.5 -.3 44.5 Z"

const cheek = "M13.4 19 C12 24 9.8 28 9.2 35 L7 32 C7 26 8 21 13.4 19 Z"
const bridge = "M-.3 5 C3.5 5 5.5 8 4.6 15 C4.2 22 6 27 6.6 33 L-.3 33 Z"
const forelock = "M-.3 -3.5 C2 -4 3.5 -2 3.8 1 L5.5 5 L3 4.2 L2.6 8.5 L1 6.5 L-.3 11 Z"
const muzzle = "M-.3 29.5 C5 29.5 9.3 32 9.3 36.5 C9.2 42 5 44.8 -.3 44.8 Z"
const nose = "M-.3 32.2 C3 31.8 6.6 32.6 6.6 35.2 C6.4 37.8 2.8 39.4 -.3 39.4 Z"
const nostril = "M2 36.6 Q3 34.2 5.2 34.2 Q5.2 36.8 2 36.6 Z"
const mouth = "M0 39.4 L0 41 Q3 42.2 5.8 40.4"

pub table fur(coat: Coat) -> Color {
  :umber => Color(0x6b4c3b)
  :slate => Color(0x6f6b70)
  :fawn  => Color(0xa8835f)
  :snow  => Color(0xd9cfc0)
}

// How large an animal is, beside a grown one.
pub table size_at(age: Int) -> F64 {
  0    => 0.7
  1    => 0.86
  else => 1.0
}

pub fn paint_chest(pen: Pen, coat: Coat) {
  both_halves(pen, () => fill(pen, shoulders, fur(coat).darker(0.25)))
  both_halves(pen, () => fill(pen, ruff, cream.mix(fur(coat), 0.12)))
  oval(pen, 0.0, 39.0, 12.5, 12.0, ink, alpha: 0.13)
}

pub fn paint_head(pen: Pen, coat: Coat, seconds: F64) {
  color = fur(coat)
  both_halves(pen, () => paint_ear(pen, color, seconds))
  layers = [
    (skull, color),
    (cheek, color.darker(0.12)),
    (bridge, color.darker(0.24)),
    (forelock, color.lighter(0.25)),
    (muzzle, cream),
    (nose, color.mix(ink, 0.62)),
    (nostril, ink),
  ]
  for (outline, shade) in layers { both_halves(pen, () => fill(pen, outline, shade)) }
  both_halves(pen, () => {
    stroke(pen, mouth, color.mix(ink, 0.62), 0.45)
    paint_eye(pen, color, seconds)
  })
}

fn both_halves(pen: Pen, draw: fn()) {
  draw()
  placed(pen, Point { x: 0.0, y: 0.0 }, -1.0, 1.0, () => draw())
}

fn paint_ear(pen: Pen, color: Color, seconds: F64) {
  pen.save()
  pen.rotate(0.1 * (seconds * 0.6).sin().powi(40))
  fill(pen, ear, color.darker(0.15))
  fill(pen, inner_ear, cream.mix(color, 0.35))
  pen.restore()
}

fn paint_eye(pen: Pen, color: Color, seconds: F64) {
  is_blinking = seconds.floor_mod(4.7) > 4.55
  oval(pen, 9.8, 14.0, 3.3, 2.8, color.lighter(0.2))
  oval(pen, 10.1, 14.0, 2.4, if is_blinking { 0.3 } else { 2.0 }, ink)
  if not is_blinking { oval(pen, 10.6, 13.1, 0.6, 0.6, Color(0xfff3d8)) }
}
