// Reads slow loops, by redrawing them at a pace that suits the search.
import ./repetition { repetition }
import ./search { fastest_hertz }
import ./spot { Spot, mean }
import ./stroke { Stroke }
import ./survey { Survey, fewest_beats }
import ./swing { Swing }
import ./track { Track, usual_seconds }
import ./verdict { Fit, Verdict, is_too_slow }

const retimed_gap_ms = 16
const retimed_steps = 250
const retimed_seconds = F64(retimed_gap_ms * retimed_steps) / 1000.0

// Each stretch that's read is this much longer than the one before.
const growth = 1.2

// Retiming gives an aimless scribble many more chances to look like loops, so it has to find more
// of them, and steadier ones. It asks the most of a stretch that leaves out the stroke's beginning.
const fewest_loops = 2.7
const fewest_rounds = 2.5
const least_whole_repetition = 0.9
const least_part_repetition = 0.98

// Retiming a stretch of more beats than this would blur them.
pub const most_retimed_beats = 16.0

// Reads more and more of the stroke's end, until it holds enough steady loops.
pub fn read_retimed(stroke: Stroke) -> Verdict {
  var seconds = min(usual_seconds, stroke.seconds())
  loop {
    redrawn = retimed(stroke, seconds)
    survey = Survey(redrawn, Track.of(redrawn, retimed_seconds))
    is_last = seconds == stroke.seconds() or survey.beat_count() > most_retimed_beats
    least_repetition = if is_last { least_whole_repetition } else { least_part_repetition }
    verdict = at_hands_pace(survey, retimed_seconds / seconds, least_repetition)
    if is_last or verdict is :fitted(_) | :refused(:too_slow) { return verdict }
    seconds = min(growth * seconds, stroke.seconds())
  }
}

// The verdict on a retimed stretch, which the hand drew at `pace` times that speed.
fn at_hands_pace(survey: Survey, pace: F64, least_repetition: F64) -> Verdict {
  if survey.beat_count() < fewest_beats { return :refused(:too_few_loops) }
  fit = survey.fit()
  if fit.loop_hertz() * survey.track.seconds() < fewest_loops { return :refused(:too_irregular) }
  if is_too_slow(fit.loop_hertz() * pace) { return :refused(:too_slow) }
  if repetition(survey.track, survey.beat(), rounds: fewest_rounds) < least_repetition {
    return :refused(:too_irregular)
  }

  swings = fit.swings.map(swing => Swing { ..swing, hertz: swing.hertz * pace })
  if swings.any(swing => swing.hertz > fastest_hertz) { return :refused(:too_fast) }
  :fitted(Fit { swings, middle: fit.middle })
}

// The last `seconds` of a stroke, as if they had been drawn in `retimed_seconds`. Each spot is the
// mean of the path round it, since a slow hand's steps may be no larger than its jitter.
fn retimed(stroke: Stroke, seconds: F64) -> Stroke {
  parts = 8
  last = retimed_steps * parts
  times = List.filled_by(last + 1, i => seconds * F64(i - last) / F64(last))
  places = Track.at_times(stroke, times).places
  var redrawn = Stroke(Spot.nearest(places[0])), moved_at = 0
  for step in 1..=retimed_steps {
    at = step * parts
    reach = min(parts, last - at)
    spot = Spot.nearest(mean(places[at - reach..=at + reach]))
    if spot == redrawn.end() { continue }
    redrawn.move_to(spot, (step - moved_at) * retimed_gap_ms)
    moved_at = step
  }

  redrawn
}
