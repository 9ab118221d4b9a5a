// The motion of one pendulum, seen from above. Its bob goes round an ellipse, which may be as round
// as a circle or as thin as a line.
import math { tau }
import vectors { vec2 }
import ./rhythm { Speed }
import ./spot { Spot, Vector, zero }

// A swing that's smaller than this, which is 0.8% of the sheet, is a tremble and not a loop.
pub const least_size = 80.0

// The bob is at `start` at time zero, and at `quarter` a quarter of a swing later.
pub data Swing { hertz: F64, start: Vector, quarter: Vector }

pub type Manner = clockwise | anticlockwise | side_to_side | up_and_down

// A true circle or line that reaches 1 from its middle, at the beginning of its swing.
pub fn Swing.plain(manner: Manner, hertz: F64) -> Swing {
  (start, quarter) = match manner {
    :clockwise => (vec2(1.0, 0.0), vec2(0.0, 1.0))
    :anticlockwise => (vec2(1.0, 0.0), vec2(0.0, -1.0))
    :side_to_side => (vec2(1.0, 0.0), zero)
    :up_and_down => (vec2(0.0, -1.0), zero)
  }

  Swing { hertz, start, quarter }
}

pub fn Swing.at(self, seconds: F64) -> Vector { @at_angle(tau * @hertz * seconds) }

pub fn Swing.at_angle(self, angle: F64) -> Vector { @start * angle.cos() + @quarter * angle.sin() }

pub fn Swing.speed(self) -> Speed { (@hertz * 1000.0).round().to_int_clamped(1, 1_000_000) }

// A speed as it's shown, in hundredths of a hertz.
pub fn hundredths_in(hertz: F64) -> Int {
  nearest = (100.0 * hertz).round()

  // The product's own rounding can make a tie of a speed that's just short of one.
  is_short = hertz.mul_add(100.0, 0.5 - nearest) < 0.0
  (if is_short { nearest - 1.0 } else { nearest }).to_int_clamped()
}

// The same swing, with its time zero this much later.
pub fn Swing.wound_on(self, seconds: F64) -> Swing {
  Swing { hertz: @hertz, start: @at(seconds), quarter: @at(seconds + 0.25 / @hertz) }
}

pub fn Swing.scaled(self, factor: F64) -> Swing {
  Swing { hertz: @hertz, start: @start * factor, quarter: @quarter * factor }
}

// `turn` holds the cosine and sine of the angle.
pub fn Swing.rotated(self, turn: Vector) -> Swing {
  Swing { hertz: @hertz, start: @start.rotate(turn), quarter: @quarter.rotate(turn) }
}

// The ellipse, as a closed line round `middle`.
pub fn Swing.outline(self, middle: Vector) -> List<Spot> {
  List.filled_by(61, i => Spot.nearest(middle + @at_angle(tau * F64(i) / 60.0)))
}

// The part of this swing that's in one direction, which has a length of 1.
pub fn Swing.along(self, direction: Vector) -> Swing {
  Swing {
    hertz: @hertz,
    start: direction * @start.dot(direction),
    quarter: direction * @quarter.dot(direction),
  }
}

pub fn sum_at(swings: [Swing], seconds: F64) -> Vector {
  var total = zero
  for swing in swings { total += swing.at(seconds) }
  total
}

// The swings that are large enough to shape the figure.
pub fn shaping_among(swings: [Swing]) -> List<Swing> {
  swings.filter(swing => swings.all(other => swing.size() >= 0.4 * other.size()))
}

pub fn from_slowest(swings: [Swing]) -> List<Swing> {
  swings.sorted_by(swing => swing.hertz.ordered_bits())
}

// An angle at which the bob is farthest out. It's there again half a swing later.
fn Swing.widest_angle(self) -> F64 {
  (2.0 * @start.dot(@quarter)).atan2(@start.length_squared() - @quarter.length_squared()) / 2.0
}

// How far the bob gets from its resting place.
pub fn Swing.size(self) -> F64 { @at_angle(@widest_angle()).length() }

fn Swing.is_upright(self) -> Bool { @start.y.hypot(@quarter.y) > @start.x.hypot(@quarter.x) }

// How alike two ellipses are in shape, slant and direction, from 0 to 1, whatever their sizes,
// speeds and timing.
pub fn Swing.likeness(self, other: Swing) -> F64 {
  in_step = @start.dot(other.start) + @quarter.dot(other.quarter)
  out_of_step = @start.dot(other.quarter) - @quarter.dot(other.start)
  in_step.hypot(out_of_step) / (@spread() * other.spread())
}

// A waver is smaller than the swing that it comes from. It's close to that in speed, or has the
// same shape, and the more of those it has, the larger it can be.
pub fn Swing.is_waver_of(self, other: Swing) -> Bool {
  speed = @hertz / other.hertz
  size = @size() / other.size()
  is_same_shape = @likeness(other) > 0.85
  if 0.55 < speed < 1.75 and is_same_shape { return size < 1.0 }
  if 0.6 < speed < 1.4 { return size < 0.4 }
  size * max(speed, 2.0) < (if is_same_shape { 0.5 } else { 0.2 })
}

fn Swing.spread(self) -> F64 { (@start.length_squared() + @quarter.length_squared()).sqrt() }

// How much of the hand's motion this swing stands for. A small, quick swing can outweigh a wide,
// slow one.
pub fn Swing.vigor(self) -> F64 { @hertz * @spread() }

// How far through its swing the bob is at time zero, from 0 up to 1. A round swing begins at its
// far right. A straight one begins at its right end, or at its top one if it's upright.
pub fn Swing.timing(self) -> F64 {
  if @manner() is :clockwise | :anticlockwise {
    return (-@quarter.x.atan2(@start.x) / tau).floor_mod(1.0)
  }

  angle = @widest_angle()
  end = @at_angle(angle)
  is_beginning = if @is_upright() { end.y < 0.0 } else { end.x > 0.0 }
  (-angle / tau + (if is_beginning { 0.0 } else { 0.5 })).floor_mod(1.0)
}

pub fn Swing.manner(self) -> Manner {
  // The cross product is the ellipse's long radius times its short one.
  turning = @start.cross(@quarter)
  if turning.abs() > 0.2 * @size().powi(2) {
    return if turning > 0.0 { :clockwise } else { :anticlockwise }
  }

  if @is_upright() { :up_and_down } else { :side_to_side }
}
