// Finds a short move at either end of a stroke, as the part that's like none of its loops.
//
// A looping pen keeps going about the same way in about the same place. That holds however its
// tempo wavers, and a pen that's on a move never does.
import math { tau }
import ./moves { Cut }
import ./spot { Vector, energy }
import ./stroke { Stroke }
import ./track { Track, usual_seconds }

const steps_per_beat = 16
const steps_per_half = steps_per_beat / 2

// Moves are looked for in this many beats at a stroke's end, or in the usual time if that's more.
const beats_read = 32.0

// A slow move looks like the loops until it has got some way from them, so this much more is cut.
const margin_steps = 4

// A pen that travels farther than it does in this many beats is drawing something new.
const longest_move_beats = 1.5

// Half a beat of the pen's path. It's `length` long, and began when the pen had `traveled` so far.
data HalfBeat { start: Vector, halfway: Vector, end: Vector, length: F64, traveled: F64 }

// The loops' beat is about `hertz`. Gives none if there's no move at either end.
pub fn cut_by_likeness(stroke: Stroke, hertz: F64) -> Cut? {
  seconds = min(max(usual_seconds, beats_read / hertz), stroke.seconds())
  last = (seconds * hertz * F64(steps_per_beat)).to_int_clamped(steps_per_half, 100_000)
  times = List.filled_by(last + 1, i => seconds * F64(i - last) / F64(last))
  halves = halves_along(Track.at_times(stroke, times))
  beat_length = 2.0 * usual_of(halves.map(half => half.length), halves)
  oddness = halves.map(half => half.distance_to_other_loops(halves, beat_length))

  // Loops that travel or turn are each some way from the next.
  allowed = max(0.4 * beat_length / tau, 2.0 * usual_of(oddness, halves))
  excess = oddness.map(odd => odd - allowed)
  before = count_in_move(halves, excess, beat_length)
  after = count_in_move(halves[before..].reversed(), excess[before..].reversed(), beat_length)
  if before + after == 0 { return none }
  Cut(stroke, times[before], times[last - after])
}

// One half beat starts at each step.
fn halves_along(track: Track) -> List<HalfBeat> {
  steps = track.steps()
  var halves = List<HalfBeat>(), traveled = 0.0
  for i in 0..=steps.size - steps_per_half {
    halves.push(HalfBeat {
      start: track.places[i],
      halfway: track.places[i + steps_per_half / 2],
      end: track.places[i + steps_per_half],
      length: steps[i..i + steps_per_half].sum(step => step.length()),
      traveled,
    })

    traveled += steps[i].length()
  }

  halves
}

// How near the pen came to this half beat when it was at least half a loop farther on, or farther
// back. The far end of the stroke doesn't count, since a pen may leave by the way that it came.
fn HalfBeat.distance_to_other_loops(self, halves: [HalfBeat], beat_length: F64) -> F64 {
  farthest = 0.6 * (halves.last()?.traveled else 0.0) + beat_length / 2.0
  var least = F64.infinity()
  for other in halves {
    if not (beat_length / 2.0 <= (other.traveled - @traveled).abs() <= farthest) { continue }
    gaps = [other.start - @start, other.halfway - @halfway, other.end - @end]
    least = min(least, energy(gaps))
  }

  least.sqrt()
}

// How many half beats at the start are part of a move. That may cross a loop, and be like it for a
// moment, so this goes by the sum of their excess oddness.
fn count_in_move(halves: [HalfBeat], excess: [F64], beat_length: F64) -> Int {
  var count = 0, total = 0.0, most = 0.0
  for i, half in halves {
    total += excess[i]
    if (half.traveled - halves[0].traveled).abs() > longest_move_beats * beat_length {
      return if total > most or count == 0 { 0 } else { min(count + margin_steps, i) }
    }

    if total > most { (count, most) = (i + 1, total) }
  }

  0
}

// The median of a measure of each half beat, along the line and not over time. A slow move can
// take much of a stroke's time, but little of its ink.
fn usual_of(measures: [F64], halves: [HalfBeat]) -> F64 {
  order = List.filled_by(halves.size, i => i).sorted_by(i => measures[i].ordered_bits())
  var left = halves.sum(half => half.length) / 2.0
  for i in order {
    left -= halves[i].length
    if left <= 0.0 { return measures[i] }
  }

  panic("the half beats have more than half of their own length")
}
