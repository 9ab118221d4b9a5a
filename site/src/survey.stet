// The swings in one stretch of a stroke, with the hand's wavering taken out of them.
import vectors { vec2 }
import ./search { Finding, find_swings }
import ./spot { Vector, mean }
import ./stroke { Stroke }
import ./swing { Swing, from_slowest, least_size, sum_at }
import ./tempo { even_times }
import ./track { Track }
import ./verdict { Fit }

// Three loops are promised, and this leaves room for a gentle start and stop.
pub const fewest_beats = 2.4

// The tempo is evened out loosely and then tightly, by looking this many beats to each side.
const evening_spans = [0.8, 0.4]

// Evening can also smear two real swings of like speeds, so it has to do clearly better. It may
// leave this share of what was unexplained before.
const evened_share = 0.8

// The middle is where the pen was swinging round in this many beats before the lift.
const recent_beats = 2.0

pub data Survey { track: Track, finding: Finding }

// Searches the stroke's track as it was `drawn`, and again with its tempo evened out.
pub fn Survey.new(stroke: Stroke, drawn: Track) -> Survey {
  var best = Survey { track: drawn, finding: find_swings(drawn) }
  beat = best.finding.swings.first()?.hertz else return best
  for span in evening_spans {
    track = Track.at_times(stroke, even_times(drawn, beat, span))
    finding = find_swings(track)
    if 1.0 - finding.explained < evened_share * (1.0 - best.finding.explained) {
      best = Survey { track, finding }
    }
  }

  best
}

// The speed of the most vigorous swing that's more than a tremble, or zero if there's none.
pub fn Survey.beat(self) -> F64 {
  @finding.swings.first_where(swing => swing.size() >= least_size)?.hertz else 0.0
}

pub fn Survey.beat_count(self) -> F64 { @beat() * @track.seconds() }

pub fn Survey.fit(self) -> Fit {
  swings = from_slowest(at_least_two(without_wavers(@finding.swings)))
  Fit { swings, middle: recent_middle(@track, swings, @beat()) }
}

// Loops that swell, shrink or hurry by accident read as further swings. That's the hand wavering,
// and pendulums for those would only blur the figure.
pub fn without_wavers(swings: [Swing]) -> List<Swing> {
  swings.filter(swing => not swings.any(other => swing.is_waver_of(other)))
}

// A lone swing is shared between two pendulums that swing at right angles, as in the simplest
// harmonograph. They draw the same ellipse together, but can be tuned apart.
fn at_least_two(swings: [Swing]) -> List<Swing> {
  [lone] = swings else return swings
  [lone.along(vec2(1.0, 0.0)), lone.along(vec2(0.0, 1.0))]
}

// What the pen was swinging round in its last beats.
pub fn recent_middle(track: Track, swings: [Swing], beat: F64) -> Vector {
  var middles = List<Vector>()
  for i, place in track.places {
    time = track.time_of(i)
    if time * beat >= -recent_beats { middles.push(place - sum_at(swings, time)) }
  }

  mean(middles)
}
