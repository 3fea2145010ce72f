// As on a canvas, y grows downward.
pub data Point { x: F64, y: F64 }

// The point `distance` away. A heading is in degrees, where 0 is straight up and 90 is to the
// right.
pub fn Point.step(self, heading: F64, distance: F64) -> Point {
  angle = heading.to_radians()
  Point { x: @x + distance * angle.sin(), y: @y - distance * angle.cos() }
}

pub fn Point.toward(self, other: Point, part: F64) -> Point {
  Point { x: between(@x, other.x, part), y: between(@y, other.y, part) }
}

pub fn Point.distance(self, other: Point) -> F64 { (other.x - @x).hypot(other.y - @y) }

pub fn between(from: F64, to: F64, part: F64) -> F64 { from + (to - from) * part }

// A number from 0 to 1 that looks random, and is always the same for the same arguments.
pub fn noise(seed: Int, index: Int) -> F64 {
  ((F64(seed) * 12.9898 + F64(index) * 78.233).sin() * 43758.5453).floor_mod(1.0)
}
