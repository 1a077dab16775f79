import math { tau }

pub data Point { x: F64, y: F64 }

// The place of `index` out of `count`, going clockwise from the top of a circle round the origin.
pub fn around(index: Int, count: Int, radius: F64) -> Point {
  angle = tau * F64(index) / F64(count)
  Point { x: rounded(radius * angle.sin()), y: rounded(-radius * angle.cos()) }
}

// An SVG transform that turns clockwise by `steps` out of `count`.
pub fn turned(steps: F64, count: Int) -> Text { "rotate({rounded(360.0 * steps / F64(count))})" }

// Adding zero gets rid of a negative zero.
fn rounded(number: F64) -> F64 { (number * 100.0).round() / 100.0 + 0.0 }

expect around(1, 4, 10.0) == Point { x: 10.0, y: 0.0 }
expect turned(-1.5, 12) == "rotate(-45)"
