// Decides whether a stroke has a rhythm, and if so which pendulums would carry it on.
import vectors { vec2 }
import ./repetition { repetition }
import ./rest { without_rests }
import ./rhythm { Speed }
import ./search { Finding, find_swings }
import ./spot { Vector, energy, mean }
import ./stroke { Stroke }
import ./swing { Swing, sum_at }
import ./tempo { even_times }
import ./track { Track }

const fewest_beats = 2.4
const shortest_seconds = 0.6

// A swing that's smaller than this, which is 0.8% of the sheet, is a tremble and not a loop.
const least_size = 80.0

// How much of a stroke's end is read, and how closely that has to repeat itself.
data Stretch { seconds: F64, least_repetition: F64 }

const long_stretch = Stretch { seconds: 8.0, least_repetition: 0.8 }
const short_stretch = Stretch { seconds: 3.5, least_repetition: 0.9 }

// Why a stroke has too little repetition to fit.
pub type Shortfall = too_few_loops | too_irregular

// The swings run from the slowest to the fastest, and their time zero is the lift, or the start of
// a rest before it. They swing round `middle`.
pub data Fit { swings: List<Swing>, middle: Vector } where 2 <= swings.size <= 3

pub type Verdict = fitted(Fit) | refused(Shortfall)

pub fn Fit.speeds(self) -> List<Speed> {
  @swings.map(swing => (swing.hertz * 1000.0).round().to_int_clamped(1, 1_000_000))
}

// Whether the swings all keep close to one line, as a zigzag's do.
pub fn Fit.is_flat(self) -> Bool {
  ends = @swings.flat_map(swing => [swing.start, swing.quarter])
  area = ends.sum(end => ends.sum(other => end.cross(other).powi(2))).sqrt()
  area < 0.25 * energy(ends)
}

pub fn judge(stroke: Stroke) -> Verdict { judge_last_seconds(without_rests(stroke)) }

// People often take a while to find their rhythm, so a stroke that's refused gets a second chance
// on its last few seconds. Those have to be more regular, since a short stretch of anything may
// happen to repeat.
fn judge_last_seconds(stroke: Stroke) -> Verdict {
  verdict = judge_end(stroke, long_stretch)
  if verdict is :fitted(_) or stroke.seconds() <= short_stretch.seconds { return verdict }
  second = judge_end(stroke, short_stretch)
  if second is :fitted(_) { second } else { verdict }
}

fn judge_end(stroke: Stroke, stretch: Stretch) -> Verdict {
  if stroke.seconds() < shortest_seconds { return :refused(:too_few_loops) }
  (track, finding) = best_reading(stroke, Track.of(stroke, stretch.seconds))
  leader = finding.swings.first() else return :refused(:too_few_loops)
  beats = leader.hertz * track.seconds()
  if beats < fewest_beats or leader.size() < least_size { return :refused(:too_few_loops) }

  // Several pendulums may never come back into step, so a close fit to many beats counts too.
  is_close = finding.explained >= 0.95 and beats >= 7.0
  if not is_close and repetition(track, leader.hertz) < stretch.least_repetition {
    return :refused(:too_irregular)
  }

  swings =
    at_least_two(without_wavers(finding.swings)).sorted_by(swing => swing.hertz.ordered_bits())
  middle = recent_middle(track, swings, leader.hertz)
  :fitted(Fit { swings, middle })
}

// Reads the track as it was drawn, and again with its tempo evened out, loosely and then tightly.
// Evening can also smear two real swings of like speeds, so it has to do clearly better.
fn best_reading(stroke: Stroke, drawn: Track) -> (Track, Finding) {
  var track = drawn, finding = find_swings(drawn)
  beat = finding.swings.first()?.hertz else return (track, finding)
  for span in [0.8, 0.4] {
    even_track = Track.at_times(stroke, even_times(drawn, beat, span))
    even = find_swings(even_track)
    if 1.0 - even.explained < 0.8 * (1.0 - finding.explained) {
      track = even_track
      finding = even
    }
  }

  (track, finding)
}

// Loops that swell, shrink or hurry by accident read as further swings. That's the hand wavering,
// and pendulums for those would only blur the figure.
fn without_wavers(swings: [Swing]) -> List<Swing> {
  swings.filter(swing => not swings.any(other => is_waver_of(swing, other)))
}

// A waver is smaller than the swing that it comes from. It's close to that in speed, or has the
// same shape, and the more of those it has, the larger it can be.
fn is_waver_of(swing: Swing, other: Swing) -> Bool {
  speed = swing.hertz / other.hertz
  size = swing.size() / other.size()
  is_same_shape = swing.likeness(other) > 0.85
  if 0.55 < speed < 1.75 and is_same_shape { return size < 1.0 }
  if 0.6 < speed < 1.4 { return size < 0.4 }
  size * max(speed, 2.0) < (if is_same_shape { 0.5 } else { 0.2 })
}

// A lone swing is shared between two pendulums that swing at right angles, as in the simplest
// harmonograph. They draw the same ellipse together, but can be tuned apart.
fn at_least_two(swings: [Swing]) -> List<Swing> {
  [lone] = swings else return swings
  [lone.along(vec2(1.0, 0.0)), lone.along(vec2(0.0, 1.0))]
}

// What the pen was swinging round in its last two beats.
fn recent_middle(track: Track, swings: [Swing], beat: F64) -> Vector {
  var middles = List<Vector>()
  for i, place in track.places {
    time = track.time_of(i)
    if time * beat >= -2.0 { middles.push(place - sum_at(swings, time)) }
  }

  mean(middles)
}
