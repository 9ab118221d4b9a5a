// How much a track repeats itself. A few swings can be made to pass through any short squiggle, so
// a close fit alone doesn't show that there was a rhythm.
import vectors { vec2 }
import ./spot { Vector, energy, mean }
import ./track { Track, tick }

// The best likeness between the hand's steps and those that it made a while before, from 0 to 1.
// That while is about a beat or more, and short enough for the motion to have come round
// `rounds` times.
pub fn repetition(track: Track, hertz: F64, rounds: F64 = 2.0) -> F64 {
  drift = mean(track.steps())
  steps = track.steps().map(step => step - drift)
  shortest = (0.8 / hertz / tick).to_int_clamped(1, 100_000)

  // A hand starts from rest and often coasts to a stop, which shouldn't count against it.
  coasting = steps.size / 10
  max(
    best_likeness(steps, shortest, rounds),
    best_likeness(steps[coasting..steps.size - coasting], shortest, rounds),
  )
}

fn best_likeness(steps: [Vector], shortest: Int, rounds: F64) -> F64 {
  var best = 0.0
  for lag in shortest..=(F64(steps.size) / rounds).to_int_clamped(0, steps.size) {
    best = max(best, likeness(steps[..steps.size - lag], steps[lag..]))
  }

  best
}

// This is 1 if the later steps are the earlier ones again, even if they've been turned or resized,
// as the petals of a flower are.
fn likeness(earlier: [Vector], later: [Vector]) -> F64 {
  var together = vec2(0.0, 0.0)
  for i, step in earlier { together += vec2(step.dot(later[i]), step.cross(later[i])) }
  most = (energy(earlier) * energy(later)).sqrt()
  if most > 0.0 { together.length() / most } else { 0.0 }
}
