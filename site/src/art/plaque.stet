// A shed pair of antlers, mounted on a small wooden shield.
import browser
import ../rules/gallery { Pair }
import ../rules/grazing { summer_weeks }
import ../rules/herd { Herd }
import ./antlers { Rack }
import ./color { Color }
import ./brush { Pen, fill, oval, placed, start, stroke }
import ./point { Point }
import ./shape { shape_of }

pub const overlay_colors: List<Literal> = ["#5cb8e6", "#f0b840", "#e070a8"]

const frame_width = 190.0
const mount = Point { x: 95.0, y: 123.0 }
const margin = 5.0
const shield = "M-13 -3 Q0 -8 13 -3 Q14 10 0 17 Q-14 10 -13 -3 Z"

pub fn rack_of(herd: Herd, pair: Pair, weeks: F64 = F64(summer_weeks)) -> Rack? {
  left = shape_of(try pair.antler(herd, :left), weeks: weeks)
  right = shape_of(try pair.antler(herd, :right), weeks: weeks)
  Rack { left, right }
}

// Pairs that are seen together share one scale, at which the largest of them fits its frame.
pub fn zoom_to_fit(racks: [Rack]) -> F64 {
  var zoom = 1.1
  for rack in racks {
    (width, height) = rack.extent()
    zoom = min(zoom, min((mount.x - margin) / width, (mount.y - margin) / max(height, 1.0)))
  }

  zoom
}

pub fn paint(canvas: HTMLCanvasElement, rack: Rack, zoom: F64) {
  pen = start(canvas, frame_width) else return
  placed(pen, Point { x: mount.x + 2.0, y: mount.y + 3.0 }, zoom, zoom, () => {
    rack.each_side(pen, (shape, _) => antlers.fill_outline(pen, shape, 0.6, "rgb(10 6 4 / 0.3)"))
  })

  placed(pen, mount, zoom, zoom, () => {
    paint_shield(pen)
    rack.each_side(pen, (shape, _) => {
      antlers.paint(pen, shape)
      oval(pen, 0.0, 0.6, 3.6, 2.0, Color(0xd9c7a4))
      antlers.paint_marks(pen, shape, 0.9)
    })
  })
}

fn paint_shield(pen: Pen) {
  fill(pen, shield, Color(0x1f1410))
  stroke(pen, shield, Color(0x8a6540), 1.0)
}

// Lays pairs over each other, each in a color of its own.
pub fn paint_overlay(canvas: HTMLCanvasElement, racks: [Rack], zoom: F64) {
  pen = start(canvas, frame_width) else return
  placed(pen, mount, zoom, zoom, () => {
    paint_shield(pen)

    // Keeping the lighter of two colors shows where pairs overlap, and not where one pair's limbs
    // do.
    pen.global_composite_operation = :lighten
    for index, rack in racks {
      color = overlay_colors[index % overlay_colors.size]
      rack.each_side(pen, (shape, _) => antlers.fill_outline(pen, shape, 0.0, color))
    }
  })
}
