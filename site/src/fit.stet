// Decides whether a stroke has a rhythm, and if so which pendulums would carry it on.
import vectors { vec2 }
import ./repetition { repetition }
import ./rhythm { Speed }
import ./search { Finding, find_swings }
import ./spot { Vector, mean }
import ./stroke { Stroke }
import ./swing { Swing, sum_at }
import ./tempo { even_times }
import ./track { Track }

const fewest_beats = 2.4
const shortest_seconds = 0.6

// A swing that's smaller than this, which is 0.8% of the sheet, is a tremble and not a loop.
const least_size = 80.0

// Why a stroke has too little repetition to fit.
pub type Shortfall = too_few_loops | too_irregular

// The swings run from the slowest to the fastest, and their time zero is the lift. They swing
// round `middle`. `beat` is the speed of the most vigorous one, and `explained` is the share of
// the hand's motion that they account for.
pub data Fit { swings: List<Swing>, middle: Vector, beat: F64, explained: F64 }
  where 2 <= swings.size <= 3

pub type Verdict = fitted(Fit) | refused(Shortfall)

pub fn Fit.speeds(self) -> List<Speed> {
  @swings.map(swing => (swing.hertz * 1000.0).round().to_int_clamped(1, 1_000_000))
}

// People often take a while to find their rhythm, so a stroke that's refused gets a second chance
// on its last few seconds. Those have to be more regular, since a short stretch of anything may
// happen to repeat.
pub fn judge(stroke: Stroke) -> Verdict {
  verdict = judge_end(stroke, seconds: 8.0, least_repetition: 0.8)
  if verdict is :fitted(_) or stroke.seconds() <= 4.0 { return verdict }
  second = judge_end(stroke, seconds: 3.5, least_repetition: 0.9)
  if second is :fitted(_) { second } else { verdict }
}

fn judge_end(stroke: Stroke, seconds: F64 = 8.0, least_repetition: F64 = 0.8) -> Verdict {
  if stroke.seconds() < shortest_seconds { return :refused(:too_few_loops) }
  (track, finding) = best_reading(stroke, Track.of(stroke, seconds))
  leader = finding.swings.first() else return :refused(:too_few_loops)
  beats = leader.hertz * track.seconds()
  if beats < fewest_beats or leader.size() < least_size { return :refused(:too_few_loops) }

  // Several pendulums may never come back into step, so a close fit to many beats counts too.
  is_close = finding.explained >= 0.95 and beats >= 7.0
  if not is_close and repetition(track, leader.hertz) < least_repetition {
    return :refused(:too_irregular)
  }

  swings = at_least_two(finding.swings).sorted_by(swing => swing.hertz.ordered_bits())
  middle = recent_middle(track, swings, leader.hertz)
  :fitted(Fit { swings, middle, beat: leader.hertz, explained: finding.explained })
}

// Reads the track as it was drawn, and again with its tempo evened out. Evening can also smear two
// real swings of like speeds, so it has to do clearly better.
fn best_reading(stroke: Stroke, track: Track) -> (Track, Finding) {
  plain = find_swings(track)
  leader = plain.swings.first() else return (track, plain)
  even_track = Track.at_times(stroke, even_times(track, leader.hertz))
  even = find_swings(even_track)
  is_better = 1.0 - even.explained < 0.8 * (1.0 - plain.explained)
  if is_better { (even_track, even) } else { (track, plain) }
}

// A lone swing is shared between two pendulums that swing at right angles, as in the simplest
// harmonograph. They draw the same ellipse together, but can be tuned apart.
fn at_least_two(swings: [Swing]) -> List<Swing> {
  [lone] = swings else return swings
  [lone.along(vec2(1.0, 0.0)), lone.along(vec2(0.0, 1.0))]
}

// What the pen was swinging round in its last two beats.
fn recent_middle(track: Track, swings: [Swing], beat: F64) -> Vector {
  var middles = List<Vector>()
  for i, place in track.places {
    time = track.time_of(i)
    if time * beat >= -2.0 { middles.push(place - sum_at(swings, time)) }
  }

  mean(middles)
}
