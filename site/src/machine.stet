// The harmonograph. Its pendulums take the pen over from the hand, and slowly die down.
//
// Time is given as `progress`, which runs from 0 at the lift to 1 when the drawing is finished.
import math { tau }
import vectors { vec2 }
import ./rest { ends_at_rest }
import ./rhythm { Tuning, largest_term }
import ./room { Room }
import ./setup { Pendulum, pendulums_of }
import ./sliders { Settings }
import ./spot { Spot, Vector, zero }
import ./stroke { Stroke }
import ./swing { Swing, hundredths_in, sum_at }
import ./track { Track }
import ./verdict { Fit }

// By the end, each swing has shrunk to this share of its size.
const final_share = 0.1

// With this many, the line's straight pieces are too short to see.
const spots_per_beat = 96

// The pen isn't quite where the pendulums would have it, nor going quite their way. They would
// `start` at their `free_velocity`, and it's `gap` away, at its own `velocity`. They take up the
// difference in their first beats.
//
// `restraint` keeps that from carrying the pen far outside the figure. From 0 to 1, it swings less
// and less with the pendulums while it's off their line. From 1 to 2, it also leaves more slowly.
// At 2 it's always between the lift and the figure, so that's sure to be enough.
data Handover {
  start: Vector = zero,
  free_velocity: Vector = zero,
  gap: Vector = zero,
  velocity: Vector = zero,
  restraint: F64 = 0.0,
}

const full_restraint = 2.0
const settling_beats = 2

pub type Machine {
  // Where the hand stopped.
  pub readonly lift: Spot,
  pub readonly swings: List<Swing>,
  // The beats in a second, as a mean of the swings' speeds.
  pub readonly pace: F64,
  // The index of the pendulum that drifts.
  fastest: Int,
  settings: Settings,
  handover: Handover,
}

// Whether there's one pendulum for each of the tuning's speeds, which swings at just that speed.
pub spec fn Machine.keeps(self, tuning: Tuning) -> Bool {
  @swings.size == tuning.speeds.size
    and every i, swing in @swings { swing.hertz == F64(tuning.speeds[i]) / 1000.0 }
}

// The pendulums by themselves, as if no hand had held the pen. With no setup, they're the fitted
// ones.
pub fn Machine.free(lift: Spot, fit: Fit, settings: Settings, setup: List<Pendulum>?) -> Machine {
  proved require if settings.tuning is some(tuning) {
    tuning.speeds.size == (setup?.size else fit.swings.size)
  }

  claim result.lift == lift
  claim if settings.tuning is some(tuning) {
    result.keeps(tuning)
  } else {
    setup is not none or identical(result.swings, fit.swings)
  }

  untuned = pendulums_of(setup, fit).map(pendulum => pendulum.swing(fit))
  swings = tuned(untuned, settings.tuning)
  Machine {
    lift,
    swings,
    pace: pace_of(swings),
    fastest: fastest_of(swings, settings.tuning),
    settings,
    handover: Handover {},
  }
}

pub fn Machine.new(
  stroke: Stroke,
  fit: Fit,
  settings: Settings,
  setup: List<Pendulum>? = none,
) -> Machine {
  proved require if settings.tuning is some(tuning) {
    tuning.speeds.size == (setup?.size else fit.swings.size)
  }

  claim result.lift == stroke.end()
  claim if settings.tuning is some(tuning) {
    result.keeps(tuning)
  } else {
    setup is not none or identical(result.swings, fit.swings)
  }

  free = Machine.free(stroke.end(), fit, settings, setup)
  start = free.figure_at(0.0)
  instant = 1e-6
  free_velocity = (free.figure_at(instant) - start) / (instant * free.seconds())
  gap = stroke.end().vector() - fit.middle - start

  // A resting hand has no motion to hand over, and its last twitch would only fling the pen.
  is_resting = ends_at_rest(stroke)
  velocity = if setup is none {
    if is_resting { free_velocity } else { last_velocity(stroke, free.pace) }
  } else {
    // The fitted pendulums still know which way it had been going.
    hand = if is_resting {
      velocity_of(fit.swings)
    } else {
      last_velocity(stroke, pace_of(fit.swings))
    }

    drawn_size = fit.swings.map(swing => swing.size()).max() else 0.0
    span = max(free.swings.sum(swing => swing.size()), max(drawn_size, gap.length()))
    in_keeping(hand, tau * free.pace * span)
  }

  drawn = stroke.spots().map(spot => spot.vector() - fit.middle)
  handover = free.held_in(Handover { gap, start, velocity, free_velocity }, drawn)
  Machine { ..free, handover }
}

// The handover with the least restraint that keeps the pen near the figure and what was drawn,
// which is measured from the figure's middle.
fn Machine.held_in(self, handover: Handover, drawn: [Vector]) -> Handover {
  // The first beats usually leave room enough, which saves working out the whole figure.
  if @stays_in(Room.around(drawn + @figure(settling_beats)), handover) { return handover }
  room = Room.around(drawn + @figure(@settings.length))
  if @stays_in(room, handover) { return handover }

  var too_little = 0.0, enough = full_restraint
  for _ in 0..16 {
    restraint = (too_little + enough) / 2.0
    if @stays_in(room, Handover { ..handover, restraint }) {
      enough = restraint
    } else {
      too_little = restraint
    }
  }

  Handover { ..handover, restraint: enough }
}

fn Machine.stays_in(self, room: Room, handover: Handover) -> Bool {
  trial = Machine { ..self, handover }
  @moments(settling_beats).all(progress => room.holds(trial.reach_at(progress)))
}

// The figure's own place at each spot of its first beats.
fn Machine.figure(self, beats: Int) -> List<Vector> {
  @moments(beats).map(progress => @figure_at(progress))
}

// The progress at each spot of the first beats.
fn Machine.moments(self, beats: Int) -> List<F64> {
  last = @settings.length * spots_per_beat
  List.filled_by(beats * spots_per_beat + 1, i => F64(i) / F64(last))
}

fn velocity_of(swings: [Swing]) -> Vector {
  var total = zero
  for swing in swings { total += swing.quarter * (tau * swing.hertz) }
  total
}

// Pendulums that are set may be nothing like the hand. Its own speed would fling the pen far out of
// a much slower figure, and be lost at once in a much faster one. So this keeps the hand's
// direction, at no more than the figure's top speed and no less than a quarter of it.
fn in_keeping(velocity: Vector, top_speed: F64) -> Vector {
  speed = velocity.length()
  if speed == 0.0 { return zero }
  velocity * (speed.clamp(top_speed / 4.0, top_speed) / speed)
}

// The hand's velocity at the very lift, from a parabola through its last three places. Those are
// farther apart for slow pendulums, which would swing wide on the error of a single pixel.
fn last_velocity(stroke: Stroke, pace: F64) -> Vector {
  step = 0.016 / min(pace, 1.0)
  places = Track.at_times(stroke, [-2.0 * step, -step, 0.0]).places
  (places[0] - places[1] * 4.0 + places[2] * 3.0) / (2.0 * step)
}

fn tuned(swings: [Swing], tuning: Tuning?) -> List<Swing> {
  speeds = tuning?.speeds else return swings
  List.filled_by(swings.size, i => Swing { ..swings[i], hertz: F64(speeds[i]) / 1000.0 })
}

// Fast swings count for more, since they bend the line more sharply.
fn pace_of(swings: [Swing]) -> F64 {
  (
    swings.sum(swing => swing.size() * swing.hertz.powi(2)) / swings.sum(swing => swing.size())
  ).sqrt()
}

// Without a rhythm, this goes by the speeds as they're shown. Of two that are equal, the later
// counts as faster.
fn fastest_of(swings: [Swing], tuning: Tuning?) -> Int {
  speeds = if tuning is some(tidy) {
    tidy.speeds.map(speed => Int(speed))
  } else {
    swings.map(swing => hundredths_in(swing.hertz))
  }

  speeds.find_last_where(speed => speed == speeds.max()) else panic("there are no pendulums")
}

// How long the pendulums swing for, at the hand's own speed.
pub fn Machine.seconds(self) -> F64 { F64(@settings.length) / @pace }

// The whole line. Every spot is placed by how far the pendulums have moved since the lift, so no
// error in the fit can leave a gap between the hand's line and theirs.
pub fn Machine.line(self) -> List<Spot> {
  claim result.size >= 2 and result[0] == @lift

  last = @settings.length * spots_per_beat
  reaches = List.filled_by(last + 1, i => Spot.nearest(@reach_at(F64(i) / F64(last))))
  reaches.map(reach => @lift.moved(reaches[0], reach))
}

// The figure that the swings would draw if they never died down, drifted or turned. It goes on for
// long enough that any rhythm closes.
pub fn Machine.bare_figure(self) -> List<Spot> {
  spots_per_swing = 24
  step = 1.0 / (@swings.map(swing => swing.hertz).max() else 1.0) / F64(spots_per_swing)
  List.filled_by(
    largest_term * spots_per_swing + 1,
    i => Spot.nearest(sum_at(@swings, F64(i) * step)),
  )
}

// Where a pendulum's bob is, from its resting place.
pub fn Machine.bob_at(self, index: Int, progress: F64) -> Vector {
  @swings[index].at_angle(@angle_at(index, progress)) * size_at(progress)
}

// One link in the chain from the middle of the figure to the pen. Its tip goes round `orbit`, which
// is measured from its pivot.
pub data Arm { pivot: Vector, tip: Vector, orbit: Swing }

// Each pendulum's arm hangs from the tip of the one before, and the last tip is the pen.
pub fn Machine.arms_at(self, progress: F64) -> List<Arm> {
  twist = @twist_at(progress)
  var pivot = @lift.vector() - @reach_at(0.0) + @slack_at(progress, @figure_at(progress))
  var arms = List<Arm>()
  for index, swing in @swings {
    tip = pivot + @bob_at(index, progress).rotate(twist)
    arms.push(Arm { pivot, tip, orbit: swing.rotated(twist).scaled(size_at(progress)) })
    pivot = tip
  }

  arms
}

// The fastest pendulum is the one that drifts. In a rhythm such as 3 : 4, a third of a swing brings
// the figure back to the same shape.
fn Machine.angle_at(self, index: Int, progress: F64) -> F64 {
  turns = @swings[index].hertz * @seconds() * progress
  if index != @fastest { return tau * turns }
  least_term = @settings.tuning?.rhythm.terms.min() else 1
  tau * (turns + F64(@settings.drift) / 100.0 / F64(least_term) * progress)
}

// The share of their first size that the swings still have.
pub fn size_at(progress: F64) -> F64 { (final_share.ln() * progress).exp() }

// Where the pen is, from the middle of the figure.
fn Machine.reach_at(self, progress: F64) -> Vector {
  figure = @figure_at(progress)
  figure + @slack_at(progress, figure)
}

// Where the pendulums would have it by themselves.
fn Machine.figure_at(self, progress: F64) -> Vector {
  var bobs = zero
  for index in 0..@swings.size { bobs += @bob_at(index, progress) }
  bobs.rotate(@twist_at(progress))
}

// The cosine and sine of the angle that the figure has turned through.
fn Machine.twist_at(self, progress: F64) -> Vector {
  angle = F64(@settings.twist).to_radians() * progress
  vec2(angle.cos(), angle.sin())
}

// What's left of the handover, when the pendulums would have the pen at `figure`. It closes as a
// critically damped spring does, without a corner.
fn Machine.slack_at(self, progress: F64, figure: Vector) -> Vector {
  Handover { start, free_velocity, gap, velocity, restraint } = @handover
  held = min(restraint, 1.0)
  offset = gap - (figure - start) * held
  push = velocity * min(full_restraint - restraint, 1.0) - free_velocity * (1.0 - held)
  rate = 5.0 * @pace
  seconds = progress * @seconds()
  (offset + (push + offset * rate) * seconds) * (-rate * seconds).exp()
}
