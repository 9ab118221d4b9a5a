// How the pendulums take the pen over from the hand.
//
// At the lift, the pen isn't quite where they would have it, nor going quite their way. They take
// up the difference in their first beats, as a critically damped spring does, without a corner.
import math { tau }
import ./figure { Figure, pace_of }
import ./rest { ends_at_rest }
import ./room { Room }
import ./spot { Vector, zero }
import ./stroke { Stroke }
import ./swing { Swing }
import ./track { Track }
import ./verdict { Fit }

// The web is promised to settle in two beats. A spring that closes at this rate for each beat
// leaves only a two-thousandth of its gap by then.
const settling_beats = 2
const closing_per_beat = 5.0

// This finds a share to 1 part in 32,768, which for a figure as wide as the sheet is finer than the
// grid.
const halvings = 15

// The pendulums would `start` at their `free_velocity`, and the pen is `gap` away, at its own
// `velocity`. Two shares from 0 to 1 keep that from carrying it far outside the figure.
pub type Handover {
  start: Vector,
  free_velocity: Vector,
  gap: Vector,
  velocity: Vector,
  // How much less the pen swings with the pendulums while it's off their line.
  hold: F64 = 0.0,
  // How much more slowly than `velocity` it leaves.
  brake: F64 = 0.0,
}

// `is_set` says that the figure's pendulums aren't just the fitted ones.
pub fn Handover.new(stroke: Stroke, fit: Fit, figure: Figure, is_set: Bool) -> Handover {
  start = figure.place_at(0.0)
  instant = 1e-6
  free_velocity = (figure.place_at(instant) - start) / (instant * figure.seconds())
  gap = stroke.end().vector() - fit.middle - start
  velocity = if is_set {
    hand = hand_velocity(stroke, pace_of(fit.swings), velocity_of(fit.swings))
    in_keeping(hand, top_speed_of(figure, fit, gap))
  } else {
    hand_velocity(stroke, figure.pace, free_velocity)
  }

  drawn = stroke.spots().map(spot => spot.vector() - fit.middle)
  Handover { start, free_velocity, gap, velocity }.held_in(figure, drawn)
}

// Where the pen is, from the middle of the figure.
pub fn Handover.reach_at(self, figure: Figure, progress: F64) -> Vector {
  place = figure.place_at(progress)
  place + @slack_at(figure, progress, place)
}

// How far the pen still is from the `place` where the pendulums would have it.
pub fn Handover.slack_at(self, figure: Figure, progress: F64, place: Vector) -> Vector {
  offset = @gap - (place - @start) * @hold
  push = @velocity * (1.0 - @brake) - @free_velocity * (1.0 - @hold)
  rate = closing_per_beat * figure.pace
  seconds = progress * figure.seconds()
  (offset + (push + offset * rate) * seconds) * (-rate * seconds).exp()
}

// The hand's velocity at the very lift, from a parabola through its last three places. Those are
// farther apart at a slow `pace`, whose pendulums would swing wide on the error of a single pixel.
//
// A resting hand has no motion to hand over, and its last twitch would only fling the pen. But the
// pendulums that were fitted to it still know which way it had been going.
fn hand_velocity(stroke: Stroke, pace: F64, if_resting: Vector) -> Vector {
  if ends_at_rest(stroke) { return if_resting }
  step = 0.016 / min(pace, 1.0)
  places = Track.at_times(stroke, [-2.0 * step, -step, 0.0]).places
  (places[0] - places[1] * 4.0 + places[2] * 3.0) / (2.0 * step)
}

fn velocity_of(swings: [Swing]) -> Vector {
  var total = zero
  for swing in swings { total += swing.quarter * (tau * swing.hertz) }
  total
}

// Pendulums that are set may be nothing like the hand. Its own speed would fling the pen far out of
// a much slower figure, and be lost at once in a much faster one. So this keeps the hand's
// direction, at no more than the figure's top speed and no less than a quarter of it.
fn in_keeping(velocity: Vector, top_speed: F64) -> Vector {
  speed = velocity.length()
  if speed == 0.0 { return zero }
  velocity * (speed.clamp(top_speed / 4.0, top_speed) / speed)
}

// How fast the pen would go round all that it has to cross: the figure, what was drawn or the gap.
fn top_speed_of(figure: Figure, fit: Fit, gap: Vector) -> F64 {
  drawn_size = fit.swings.map(swing => swing.size()).max() else 0.0
  span = max(figure.swings.sum(swing => swing.size()), max(drawn_size, gap.length()))
  tau * figure.pace * span
}

// Restrains the pen as little as will keep it near the figure and what was `drawn`, which is
// measured from the figure's middle. It's braked only if a full hold won't do. With both in full,
// it's always between the lift and the figure, so that's sure to be enough.
fn Handover.held_in(self, figure: Figure, drawn: [Vector]) -> Handover {
  // The first beats usually leave room enough, which saves working out the whole figure.
  if @stays_in(room_for(drawn, figure, settling_beats), figure) { return self }
  room = room_for(drawn, figure, figure.settings.length)
  if @stays_in(room, figure) { return self }

  held = Handover { ..self, hold: 1.0 }
  if held.stays_in(room, figure) {
    Handover { ..self, hold: least_share(hold => Handover { ..self, hold }.stays_in(room, figure)) }
  } else {
    Handover {
      ..held,
      brake: least_share(brake => Handover { ..held, brake }.stays_in(room, figure)),
    }
  }
}

// The room round what was drawn and the figure's first beats.
fn room_for(drawn: [Vector], figure: Figure, beats: Int) -> Room {
  Room.around(drawn + figure.moments(beats).map(progress => figure.place_at(progress)))
}

fn Handover.stays_in(self, room: Room, figure: Figure) -> Bool {
  figure.moments(settling_beats).all(progress => room.holds(@reach_at(figure, progress)))
}

// The least share that's enough, given that 0 isn't and 1 is.
fn least_share(is_enough: fn(F64) -> Bool) -> F64 {
  var too_little = 0.0, enough = 1.0
  for _ in 0..halvings {
    share = (too_little + enough) / 2.0
    if is_enough(share) { enough = share } else { too_little = share }
  }

  enough
}
