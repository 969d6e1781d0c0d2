// A place or a velocity in drawn units. x is 0 under the boat, and y is 0 at the surface.
pub data Point { x: F64 = 0.0, y: F64 = 0.0 }

pub fn distance(from: Point, to: Point) -> Size {
  // Anywhere in the ocean, it's the straight line's length to the nearest unit.
  spec squared = (to.x - from.x) * (to.x - from.x) + (to.y - from.y) * (to.y - from.y)
  claim if (to.x - from.x).abs() <= 20000.0 and (to.y - from.y).abs() <= 20000.0 {
    (F64(result) - squared.sqrt()).abs() <= 0.501
  }

  // The prover can follow `sqrt`, but not `hypot`.
  (across, down) = (to.x - from.x, to.y - from.y)
  (across * across + down * down).sqrt().round().to_int_clamped(0, 1_000_000)
}

// The share of a gap that closes in this time. It comes out the same at any frame rate.
pub fn easing(rate: F64, seconds: F64) -> F64 { 1.0 - (-rate * seconds).exp() }

pub fn Point.toward(self, target: Point, share: F64) -> Point {
  Point { x: @x + (target.x - @x) * share, y: @y + (target.y - @y) * share }
}

expect distance(Point { x: 10.0, y: -10.0 }, Point { x: -20.0, y: 30.0 }) == 50
