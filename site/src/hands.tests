// Made-up hands, which draw strokes for the tests.
import math { tau }
import vectors { vec2 }
import ./spot { Spot, Vector }
import ./stroke { Stroke }

pub const middle = Vector { x: 5000.0, y: 5000.0 }

// Follows a path round the middle of the sheet, and is heard from every 16 ms.
pub fn draw(seconds: F64, path: fn(F64) -> Vector) -> Stroke {
  var stroke = Stroke(Spot.nearest(middle + path(0.0)))
  for i in 1..=(seconds / 0.016).round().to_int_clamped(0, 100_000) {
    stroke.move_to(Spot.nearest(middle + path(F64(i) * 0.016)), 16)
  }

  stroke
}

// A point that starts on the right and goes clockwise, or the other way if `turns` is negative.
pub fn circle(radius: F64, turns: F64) -> Vector {
  vec2((tau * turns).cos(), (tau * turns).sin()) * radius
}

// A figure eight on its side, which is 6,000 wide and 3,000 high.
pub fn eight(turns: F64) -> Vector {
  vec2(3000.0 * (tau * turns).sin(), 1500.0 * (2.0 * tau * turns).sin())
}
