// The figure that the pendulums draw by themselves, as they swing and slowly die down.
//
// Time is given as `progress`, which runs from 0 at the lift to 1 when the drawing is finished.
import math { tau }
import vectors { vec2 }
import ./rhythm { Tuning, largest_term }
import ./setup { Pendulum, pendulums_of }
import ./sliders { Settings }
import ./spot { Spot, Vector, zero }
import ./swing { Swing, hundredths_in, sum_at }
import ./verdict { Fit }

// By the end, each swing has shrunk to this share of its size.
const final_share = 0.1

// With this many, the line's straight pieces are too short to see.
const spots_per_beat = 96

pub type Figure {
  pub readonly swings: List<Swing>,
  // The beats in a second, as a mean of the swings' speeds.
  pub readonly pace: F64,
  pub readonly settings: Settings,
  // The index of the pendulum that drifts.
  fastest: Int,
}

// Whether there's one pendulum for each of the tuning's speeds, which swings at just that speed.
pub spec fn Figure.keeps(self, tuning: Tuning) -> Bool {
  @swings.size == tuning.speeds.size
    and every i, swing in @swings { swing.hertz == F64(tuning.speeds[i]) / 1000.0 }
}

pub fn Figure.new(fit: Fit, settings: Settings, setup: List<Pendulum>?) -> Figure {
  proved require if settings.tuning is some(tuning) {
    tuning.speeds.size == (setup?.size else fit.swings.size)
  }

  claim if settings.tuning is some(tuning) {
    result.keeps(tuning)
  } else {
    setup is not none or identical(result.swings, fit.swings)
  }

  swings = tuned(pendulums_of(setup, fit).map(pendulum => pendulum.swing(fit)), settings.tuning)
  Figure { swings, pace: pace_of(swings), settings, fastest: fastest_of(swings, settings.tuning) }
}

fn tuned(swings: [Swing], tuning: Tuning?) -> List<Swing> {
  speeds = tuning?.speeds else return swings
  List.filled_by(swings.size, i => Swing { ..swings[i], hertz: F64(speeds[i]) / 1000.0 })
}

// Fast swings count for more, since they bend the line more sharply.
pub fn pace_of(swings: [Swing]) -> F64 {
  (
    swings.sum(swing => swing.size() * swing.hertz.powi(2)) / swings.sum(swing => swing.size())
  ).sqrt()
}

// Without a rhythm, this goes by the speeds as they're shown. Of two that are equal, the later
// counts as faster.
fn fastest_of(swings: [Swing], tuning: Tuning?) -> Int {
  speeds = if tuning is some(tidy) {
    tidy.speeds.map(speed => Int(speed))
  } else {
    swings.map(swing => hundredths_in(swing.hertz))
  }

  speeds.find_last_where(speed => speed == speeds.max()) else panic("there are no pendulums")
}

// How long the pendulums swing for, at the hand's own speed.
pub fn Figure.seconds(self) -> F64 { F64(@settings.length) / @pace }

// The progress at each spot of the first beats.
pub fn Figure.moments(self, beats: Int) -> List<F64> {
  last = @settings.length * spots_per_beat
  List.filled_by(beats * spots_per_beat + 1, i => F64(i) / F64(last))
}

// Where the pendulums have the pen, from the figure's middle.
pub fn Figure.place_at(self, progress: F64) -> Vector {
  var bobs = zero
  for index in 0..@swings.size { bobs += @bob_at(index, progress) }
  bobs.rotate(@twist_at(progress))
}

// Where a pendulum's bob is, from its resting place.
pub fn Figure.bob_at(self, index: Int, progress: F64) -> Vector {
  @swings[index].at_angle(@angle_at(index, progress)) * size_at(progress)
}

// The fastest pendulum is the one that drifts. In a rhythm such as 3 : 4, a third of a swing brings
// the figure back to the same shape.
fn Figure.angle_at(self, index: Int, progress: F64) -> F64 {
  turns = @swings[index].hertz * @seconds() * progress
  if index != @fastest { return tau * turns }
  least_term = @settings.tuning?.rhythm.terms.min() else 1
  tau * (turns + F64(@settings.drift) / 100.0 / F64(least_term) * progress)
}

// The share of their first size that the swings still have.
pub fn size_at(progress: F64) -> F64 { (final_share.ln() * progress).exp() }

// The cosine and sine of the angle that the figure has turned through.
pub fn Figure.twist_at(self, progress: F64) -> Vector {
  angle = F64(@settings.twist).to_radians() * progress
  vec2(angle.cos(), angle.sin())
}

// The line that the swings would draw if they never died down, drifted or turned. It goes on for
// long enough that any rhythm closes.
pub fn Figure.bare_line(self) -> List<Spot> {
  spots_per_swing = 24
  step = 1.0 / (@swings.map(swing => swing.hertz).max() else 1.0) / F64(spots_per_swing)
  List.filled_by(
    largest_term * spots_per_swing + 1,
    i => Spot.nearest(sum_at(@swings, F64(i) * step)),
  )
}
