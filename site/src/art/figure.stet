// A whole reindeer from the side, facing right, in centimeters from the ground beneath it.
import browser
import ../rules/reindeer { Reindeer }
import ./antlers { Rack }
import ./brush { Pen, fill, oval, placed, stroke }
import ./color { Color }
import ./face { cream, fur }
import ./light { Light }
import ./point { Point }
import ./shape { Shape }

// `swing` is how far the legs are apart, from -1 to 1, and `stoop` how low the head is, from 0
// to 1.
pub data Pose { swing: F64, stoop: F64, antler_opacity: F64 }

const body = "M-54 -88 C-42 -100 -10 -93 15 -100 C35 -106 50 -92 50 -74 C50 -56 36 -47 20 -47 C0 -45 -20 -48 -36 -51 C-56 -54 -63 -76 -54 -88 Z"
const belly = "M-30 -52 C-10 -62 12 -60 30 -49 C10 -44 -12 -47 -30 -52 Z"
const rump = "M-52 -91 L-66 -88 L-59 -80 C-60 -70 -56 -61 -50 -57 C-47 -68 -47 -80 -52 -91 Z"
const neck = "M-14 -17 C4 -20 16 -32 28 -43 L46 -24 C42 -12 38 2 31 14 L29 9 L23 24 L20 19 L12 30 C0 20 -8 2 -14 -17 Z"
const head = "M-10 -8 C-2 -14 10 -12 18 -7 L33 -1 C39 2 38 12 31 13 L8 14 C-6 14 -14 2 -10 -8 Z"
const muzzle = "M27 -3.3 L33 -1 C39 2 38 12 31 13 L24 13.3 Z"
const ear = "M-5 -7 C-10 -16 -19 -19 -24 -17 C-21 -9 -14 -4 -7 -3 Z"
const hind_leg = "M0 0 L-7 32 L-4 56"
const fore_leg = "M0 0 L1 32 L-1 56"

const ink = Color(0x1d1518)

pub fn paint(pen: Pen, animal: Reindeer, pose: Pose, light: Light) {
  color = fur(animal.nature.coat).darker(0.12 * light.winter)
  paint_leg(pen, hind_leg, -34.0, -pose.swing - 0.3, color.darker(0.4))
  paint_leg(pen, fore_leg, 24.0, pose.swing + 0.3, color.darker(0.4))
  paint_leg(pen, hind_leg, -43.0, pose.swing, color.darker(0.15))
  paint_leg(pen, fore_leg, 34.0, -pose.swing, color.darker(0.15))
  fill(pen, body, color)
  fill(pen, belly, cream.mix(color, 0.45))
  fill(pen, rump, cream)

  pen.save()
  pen.translate(32, -82)
  pen.rotate(1.35 * pose.stoop)
  fill(pen, neck, cream.mix(color, 0.2))
  pen.translate(36, -36)
  pen.rotate(-0.75 * pose.stoop)
  paint_head(pen, animal, color, pose, light)
  pen.restore()
}

fn paint_leg(pen: Pen, leg: Str, x: F64, swing: F64, color: Color) {
  pen.save()
  pen.translate(x, -62)
  pen.rotate(0.4 * swing)
  stroke(pen, leg, color, 8.0)
  oval(pen, 0.0, 6.0, 10.0, 22.0, color)
  oval(pen, -2.0, 55.0, 5.0, 3.0, cream)
  oval(pen, -1.0, 60.0, 6.5, 3.4, ink)
  pen.restore()
}

// The head is turned a little toward us, so that both antlers show.
fn paint_head(pen: Pen, animal: Reindeer, color: Color, pose: Pose, light: Light) {
  rack = Rack.of(animal, light.weeks)
  bone = Color(0x5c4233).mix(Color(0xf0dfbc), light.autumn)
  paint_antler(pen, rack.left, Point { x: 5.0, y: -10.0 }, 0.65, bone.darker(0.2), pose)
  paint_antler(pen, rack.right, Point { x: -1.0, y: -10.0 }, -0.9, bone, pose)
  fill(pen, ear, color.darker(0.2))
  fill(pen, head, color)
  fill(pen, muzzle, cream)
  oval(pen, 35.0, 3.5, 2.6, 2.4, ink)
  oval(pen, 9.0, -2.0, 2.3, 2.3, ink)
}

fn paint_antler(pen: Pen, shape: Shape, at: Point, turn: F64, color: Color, pose: Pose) {
  placed(pen, at, turn, 0.95, () => {
    antlers.fill_outline(pen, shape, 0.9, color.css(alpha: pose.antler_opacity))
  })
}
