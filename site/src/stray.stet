// Finds where the pen strayed at either end of a stroke, as it does when a hand moves into place
// before its loops, or coasts or drags away after them.
//
// A looping pen keeps making about the same move in about the same place. That holds however its
// tempo wavers, and a straying pen never does.
import math { tau }
import ./spot { Vector, energy }
import ./stroke { Stroke }
import ./track { Track, usual_seconds }

const steps_per_beat = 16
const steps_per_move = 8

// Strays are looked for in this many beats at a stroke's end, or in the usual time if that's more.
const beats_read = 32.0

// A slow stray looks like the loops until it has got some way from them, so this much more is cut.
const margin_steps = 4

// A pen that travels farther than it does in this many beats is drawing something new.
const longest_stray_beats = 1.5

// Half a beat of the pen's path. It's `length` long, and began when the pen had `traveled` so far.
data Move { start: Vector, halfway: Vector, end: Vector, length: F64, traveled: F64 }

// A part of a stroke, in seconds from the lift, which are negative.
pub data Span { from: F64, to: F64 }

// The loops of a stroke whose beat is about `hertz`. Gives none if the pen didn't stray.
pub fn loops_in(stroke: Stroke, hertz: F64) -> Span? {
  seconds = min(max(usual_seconds, beats_read / hertz), stroke.seconds())
  last = (seconds * hertz * F64(steps_per_beat)).to_int_clamped(steps_per_move, 100_000)
  times = List.filled_by(last + 1, i => seconds * F64(i - last) / F64(last))
  moves = moves_along(Track.at_times(stroke, times))
  beat_length = 2.0 * usual_of(moves.map(move => move.length), moves)
  oddness = moves.map(move => move.distance_to_other_loops(moves, beat_length))

  // Loops that travel or turn are each some way from the next.
  allowed = max(0.4 * beat_length / tau, 2.0 * usual_of(oddness, moves))
  excess = oddness.map(odd => odd - allowed)
  before = count_strays(moves, excess, beat_length)
  after = count_strays(moves[before..].reversed(), excess[before..].reversed(), beat_length)
  if before + after == 0 { return none }
  Span { from: times[before], to: times[last - after] }
}

// One move starts at each step.
fn moves_along(track: Track) -> List<Move> {
  steps = track.steps()
  var moves = List<Move>(), traveled = 0.0
  for i in 0..=steps.size - steps_per_move {
    moves.push(Move {
      start: track.places[i],
      halfway: track.places[i + steps_per_move / 2],
      end: track.places[i + steps_per_move],
      length: steps[i..i + steps_per_move].sum(step => step.length()),
      traveled,
    })

    traveled += steps[i].length()
  }

  moves
}

// How near the pen came to this move when it was at least half a loop farther on, or farther back.
// The far end of the stroke doesn't count, since a pen may leave by the way that it came.
fn Move.distance_to_other_loops(self, moves: [Move], beat_length: F64) -> F64 {
  farthest = 0.6 * (moves.last()?.traveled else 0.0) + beat_length / 2.0
  var least = F64.infinity()
  for other in moves {
    if not (beat_length / 2.0 <= (other.traveled - @traveled).abs() <= farthest) { continue }
    gaps = [other.start - @start, other.halfway - @halfway, other.end - @end]
    least = min(least, energy(gaps))
  }

  least.sqrt()
}

// How many moves to leave out at the start. A stray may cross a loop, and be like it for a moment,
// so this goes by the sum of their excess oddness.
fn count_strays(moves: [Move], excess: [F64], beat_length: F64) -> Int {
  var count = 0, total = 0.0, most = 0.0
  for i, move in moves {
    total += excess[i]
    if (move.traveled - moves[0].traveled).abs() > longest_stray_beats * beat_length {
      return if total > most or count == 0 { 0 } else { min(count + margin_steps, i) }
    }

    if total > most { (count, most) = (i + 1, total) }
  }

  0
}

// The median of a measure of each move, along the line and not over time. A slow stray can take
// much of a stroke's time, but little of its ink.
fn usual_of(measures: [F64], moves: [Move]) -> F64 {
  order = List.filled_by(moves.size, i => i).sorted_by(i => measures[i].ordered_bits())
  var left = moves.sum(move => move.length) / 2.0
  for i in order {
    left -= moves[i].length
    if left <= 0.0 { return measures[i] }
  }

  panic("the moves have more than half of their own length")
}
