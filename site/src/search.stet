// Finds the few swings that add up most nearly to a track.
//
// The search is given one vector for each tick, which is either the pen's step or its place. It
// takes the swing that explains the most of them, then the best for what's left, and so on. After
// each it goes back over them all, since two swings of like speeds pull each other's estimates
// aside.
import math { pi, tau }
import vectors { vec2 }
import ./spot { Vector, energy, level, mean, zero }
import ./swing { Swing }
import ./track { Track, tick }

pub const most_swings = 3

// No pendulum swings faster than this, so that a hand's tremor isn't taken for one.
pub const fastest_hertz = 8.0

// A swing that explains less of the motion than this is only tremor.
const least_share = 0.01

// `explained` is the share of the hand's motion that the swings account for, from 0 to 1.
pub data Finding { swings: List<Swing>, explained: F64 }

// Searches the steps, so that a hand which wanders slowly across the page counts for little beside
// the loops that it's making. The most vigorous swing comes first.
pub fn find_swings(track: Track, top_hertz: F64 = fastest_hertz) -> Finding {
  found = find_in(Search { residue: track.steps(), is_of_places: false, top_hertz })
  Finding { ..found, swings: found.swings.map(from_steps).sorted_by(swing => -swing.vigor()) }
}

// Searches the places, so that a wide, slow swing counts for as much as a wide, quick one. The
// largest comes first.
pub fn find_largest_swings(track: Track, top_hertz: F64) -> List<Swing> {
  found = find_in(Search { residue: track.places, is_of_places: true, top_hertz })
  found.swings.sorted_by(swing => -swing.size())
}

fn find_in(take search: Search) -> Finding {
  search.remove_drift()
  whole = energy(search.residue)
  if whole < 1.0 { return Finding { swings: [], explained: 0.0 } }

  while search.swings.size < most_swings {
    var wider = copy search
    wider.add_swing()
    if energy(search.residue) - energy(wider.residue) < least_share * whole { break }
    search = wider
  }

  Finding { swings: search.swings, explained: 1.0 - energy(search.residue) / whole }
}

// The swings that have been found in a track's steps or its places, and the `residue` that they
// leave unexplained.
data Search { residue: List<Vector>, is_of_places: Bool, top_hertz: F64, swings: List<Swing> = [] }

// Two speeds that differ by much less than this can't be told apart in so short a time.
fn Search.resolution(self) -> F64 { 1.0 / (F64(@residue.size) * tick) }

fn Search.remove_drift(edit self) {
  if @is_of_places { return level(edit @residue) }
  drift = mean(@residue)
  for edit vector in @residue { vector -= drift }
}

fn Search.add_swing(edit self) {
  spacing = @resolution() / 4.0
  count = (@top_hertz / spacing).to_int_clamped(0, 100_000)
  coarse = @best_of(List.filled_by(count, i => F64(i + 1) * spacing)) else return
  @take_out(coarse)
  for round in 0..18 {
    for _ in 0..@swings.size { @refine_oldest(spacing * F64(0.7).powi(round)) }
    @remove_drift()
  }
}

// Puts the swing that has waited longest back into the residue, and tries it a little slower and a
// little faster.
fn Search.refine_oldest(edit self, spacing: F64) {
  swing = @swings.remove(0)
  add(edit @residue, swing)
  @take_out(@best_of([swing.hertz, swing.hertz - spacing, swing.hertz + spacing]) else swing)
}

fn Search.take_out(edit self, swing: Swing) {
  add(edit @residue, swing.scaled(-1.0))
  @swings.push(swing)
}

fn Search.best_of(self, speeds: [F64]) -> Swing? {
  fits = speeds.filter(hertz => @has_room_for(hertz)).map(hertz => fit_at(@residue, hertz))
  fits.max_by(fit => fit.gain)?.swing
}

// A swing has to come round at least once, and to keep its distance from the others. Otherwise two
// huge swings could all but cancel during the scribble, and fly apart after it.
fn Search.has_room_for(self, hertz: F64) -> Bool {
  @resolution() <= hertz <= @top_hertz
    and @swings.all(other => (other.hertz - hertz).abs() >= 0.75 * @resolution())
}

// `gain` is how much energy the swing would take out of the residue.
data Trial { swing: Swing, gain: F64 }

// The swing of this speed that's nearest to the residue, by least squares. Time zero is its last
// tick.
fn fit_at(residue: [Vector], hertz: F64) -> Trial {
  var with_cos = zero, with_sin = zero
  var cos_cos = 0.0, cos_sin = 0.0, sin_sin = 0.0
  var hand = vec2(1.0, 0.0)
  turn = back_one_tick(hertz)
  for vector in reverse residue {
    with_cos += vector * hand.x
    with_sin += vector * hand.y
    cos_cos += hand.x * hand.x
    cos_sin += hand.x * hand.y
    sin_sin += hand.y * hand.y
    hand = hand.rotate(turn)
  }

  determinant = cos_cos * sin_sin - cos_sin * cos_sin
  start = (with_cos * sin_sin - with_sin * cos_sin) / determinant
  quarter = (with_sin * cos_cos - with_cos * cos_sin) / determinant
  Trial {
    swing: Swing { hertz, start, quarter },
    gain: start.dot(with_cos) + quarter.dot(with_sin),
  }
}

fn add(edit residue: [Vector], swing: Swing) {
  var hand = vec2(1.0, 0.0)
  turn = back_one_tick(swing.hertz)
  for i in reverse 0..residue.size {
    residue[i] += swing.start * hand.x + swing.quarter * hand.y
    hand = hand.rotate(turn)
  }
}

// Turning a clock's hand by this gives each tick's cosine and sine from the next tick's, which is
// much quicker than working them out.
fn back_one_tick(hertz: F64) -> Vector {
  angle = -tau * hertz * tick
  vec2(angle.cos(), angle.sin())
}

// The swing of the pen that makes this swing of steps. Steps run a quarter of a swing ahead of
// places, and the middle of the last one is half a tick before the lift.
fn from_steps(steps: Swing) -> Swing {
  half_tick = pi * steps.hertz * tick
  Swing {
    hertz: steps.hertz,
    start: steps.at_angle(half_tick - pi / 2.0),
    quarter: steps.at_angle(half_tick),
  }.scaled(0.5 / half_tick.sin())
}
