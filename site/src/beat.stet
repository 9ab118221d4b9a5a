// Reads a stroke by its beat, which allows for a hand whose tempo, size and aim all waver.
import ./repetition { repetition }
import ./retiming { most_retimed_beats, read_retimed }
import ./search { fastest_hertz, find_swings }
import ./stroke { Stroke }
import ./survey { Survey, fewest_beats, without_wavers }
import ./swing { least_size, shaping_among }
import ./track { Track, usual_seconds }
import ./verdict { Fit, Verdict }

// How much of a stroke's end is read, and how closely that has to repeat itself.
data Stretch { seconds: F64, least_repetition: F64 }

const usual_stretch = Stretch { seconds: usual_seconds, least_repetition: 0.8 }
const orbit_stretch = Stretch { seconds: 25.0, least_repetition: 0.8 }

// This has to be more regular, since a short stretch of anything may happen to repeat.
const short_stretch = Stretch { seconds: 3.5, least_repetition: 0.9 }

const shortest_seconds = 0.6

// Several pendulums may never come back into step. So a stretch needn't repeat if its swings
// explain this share of it, over too many beats for that to be luck.
const close_share = 0.95
const fewest_close_beats = 7.0

// A track can't show a swing of 15 Hz, which takes just two of its ticks.
const fastest_seen_hertz = 14.0

pub fn read_by_beat(stroke: Stroke) -> Verdict {
  // Most strokes are settled by their last few seconds.
  var recent = read_stretch(stroke, usual_stretch)

  // People often take a while to find their rhythm, so a fit of the very end overrules a refusal.
  if recent is :refused(_) and stroke.seconds() > short_stretch.seconds {
    if read_stretch(stroke, short_stretch) is :fitted(fit) { recent = :fitted(fit) }
  }

  // Those seconds can't show slow loops. So more of the stroke overrules a refusal or a guess,
  // unless it has too few loops as well.
  match recent {
    :refused(:too_fast) => recent
    :refused(_) => {
      slow = read_retimed(stroke)
      if slow is :refused(:too_few_loops) { recent } else { slow }
    }
    :fitted(fit) if fit.is_confirmed_by(usual_seconds) => recent
    :fitted(guess) => :fitted(better_than_guess(stroke, guess) else guess)
  }
}

fn read_stretch(stroke: Stroke, stretch: Stretch) -> Verdict {
  drawn = Track.of(stroke, stretch.seconds)
  if is_too_fast(drawn) { return :refused(:too_fast) }
  if stroke.seconds() < shortest_seconds { return :refused(:too_few_loops) }
  survey = Survey(stroke, drawn)
  if survey.beat_count() < fewest_beats { return :refused(:too_few_loops) }

  is_close = survey.finding.explained >= close_share and survey.beat_count() >= fewest_close_beats
  if not is_close and repetition(survey.track, survey.beat()) < stretch.least_repetition {
    return :refused(:too_irregular)
  }

  :fitted(survey.fit())
}

// Whether a swing that shapes the figure is faster than any pendulum. The search would otherwise
// settle for a slower one that hardly fits.
fn is_too_fast(track: Track) -> Bool {
  swings = without_wavers(find_swings(track, top_hertz: fastest_seen_hertz).swings)
  shaping_among(swings).any(swing => {
    swing.hertz > fastest_hertz
      and swing.size() >= least_size
      and swing.hertz * track.seconds() >= fewest_beats
  })
}

// Reads more of the stroke, for a slow swing that its last few seconds could only guess at.
fn better_than_guess(stroke: Stroke, guess: Fit) -> Fit? {
  can_retime = guess.beat() * usual_seconds <= most_retimed_beats
  if can_retime and read_retimed(stroke) is :fitted(fit) { return fit }

  // Retiming blurs quick curls, so an orbit that they go round is looked for at their own pace. It
  // has to be too slow for the usual stretch, and to have come round twice.
  :fitted(fit) = read_stretch(stroke, orbit_stretch) else return none
  orbit_seconds = 1.0 / fit.loop_hertz()
  seconds = min(orbit_stretch.seconds, stroke.seconds())
  if usual_seconds < orbit_seconds <= seconds / 2.0 { fit } else { none }
}
