// What's found in a stroke: the swings that would carry it on, or why there are none.
import ./spot { Vector, energy }
import ./swing { Swing, shaping_among }

// Loops of ten seconds each are promised, and this leaves room for a hand that drags.
const longest_loop_seconds = 12.0

// A swing that hasn't come round this many times is only a guess, and may be the hand wandering.
const rounds_to_confirm = 2.0

// Why a stroke can't be fitted.
pub type Shortfall = too_few_loops | too_irregular | too_slow | too_fast

// The swings run from the slowest to the fastest, and their time zero is the lift, or the start of
// a rest before it. They swing round `middle`.
pub data Fit { swings: List<Swing>, middle: Vector } where 2 <= swings.size <= 3

pub type Verdict = fitted(Fit) | refused(Shortfall)

// Whether the swings all keep close to one line, as a zigzag's do.
pub fn Fit.is_flat(self) -> Bool {
  ends = @swings.flat_map(swing => [swing.start, swing.quarter])
  area = ends.sum(end => ends.sum(other => end.cross(other).powi(2))).sqrt()
  area < 0.25 * energy(ends)
}

// The speed of the most vigorous swing.
pub fn Fit.beat(self) -> F64 { @swings.max_by(swing => swing.vigor())?.hertz else 0.0 }

// The speed of the slowest swing that's large enough to shape the figure.
pub fn Fit.loop_hertz(self) -> F64 {
  shaping_among(@swings).map(swing => swing.hertz).min() else 0.0
}

// Whether this much of a stroke is enough to show that swing.
pub fn Fit.is_confirmed_by(self, seconds: F64) -> Bool {
  @loop_hertz() * seconds >= rounds_to_confirm
}

pub fn is_too_slow(hertz: F64) -> Bool { hertz * longest_loop_seconds < 1.0 }
