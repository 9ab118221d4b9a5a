// Looks for the largest swings in more and more of a stroke's end, with its tempo left as it was.
// A scan can widen itself, and whoever makes one decides when it has seen enough.
import ./search { fastest_hertz, find_largest_swings }
import ./spot { Vector, energy, level }
import ./stroke { Stroke }
import ./swing { Swing, from_slowest, least_size }
import ./track { Track }

// Half the size, 1.3 times the speed and three figures are promised, and these leave some room.
const least_size_share = 0.45
const least_speed_ratio = 1.25
const fewest_figures = 2.4

// Three swings are promised up to twelve times apart in speed. Looking further would be slow.
const most_speed_ratio = 13.0

// A large swing can look this small, in a track that's too short for it.
const least_seen_share = 0.15

// The most misfit that a steady hand has, and the most that an exact one has.
pub const steady_misfit = 0.05
pub const exact_misfit = 0.005

// At 1.3 times the speed, three figures take ten of the slower swings, of up to ten seconds each.
const most_slow_swings = 10.0
const slowest_swing_seconds = 10.0
const longest_seconds = most_slow_swings * slowest_swing_seconds

// `track` is the stroke's last `seconds`, which can widen to `widest`. Its largest swing is first.
pub type Scan {
  pub readonly track: Track,
  pub readonly swings: List<Swing>,
  seconds: F64,
  widest: F64,
}

pub fn Scan.new(stroke: Stroke, seconds: F64, top_hertz: F64 = fastest_hertz) -> Scan {
  widest = min(stroke.seconds(), longest_seconds)
  track = Track.of(stroke, min(seconds, widest))
  Scan {
    swings: find_largest_swings(track, top_hertz),
    track,
    seconds: min(seconds, widest),
    widest,
  }
}

// A longer track is costly to search, so this looks for nothing much faster than the `wanted`
// swings.
pub fn Scan.widened(self, stroke: Stroke, growth: F64, wanted: [Swing]) -> Scan {
  fastest = wanted.map(swing => swing.hertz).max() else panic("no swing is wanted")
  Scan(stroke, growth * @seconds, top_hertz: min(2.0 * fastest, fastest_hertz))
}

// Whether it has read this many seconds, or all that it can.
pub fn Scan.has_read(self, seconds: F64) -> Bool { @seconds >= min(seconds, @widest) }

// Whether each of the swings has come round this many times, or there's no more to read.
pub fn Scan.has_read_rounds(self, swings: [Swing], rounds: F64) -> Bool {
  @seconds == @widest or swings.all(swing => swing.hertz * @seconds >= rounds)
}

// Whether any figure that has a swing of this speed, and any slower swing, would have shown by now.
pub fn Scan.has_read_figures(self, hertz: F64) -> Bool {
  @has_read(max(most_slow_swings / hertz, slowest_swing_seconds))
}

pub fn Scan.is_large(self, swing: Swing) -> Bool {
  swing.size() >= least_size_share * @swings[0].size()
}

// The swings that are large, or could prove to be.
pub fn Scan.seen(self) -> List<Swing> {
  @swings.filter(swing => swing.size() >= least_seen_share * @swings[0].size())
}

// Whether each is more than a tremble, and the track is long enough to tell it from the others.
pub fn Scan.tells_apart(self, swings: [Swing]) -> Bool {
  var slower = 0.0
  for swing in from_slowest(swings) {
    if swing.size() < least_size or swing.hertz < least_speed_ratio * slower { return false }

    // A figure takes at least one slow swing, and as long as the next needs to gain a turn on it.
    if (swing.hertz - slower) * @track.seconds() < fewest_figures { return false }
    slower = swing.hertz
  }

  true
}

// While the hand keeps steady, a swing that looks small may yet prove large, or to be two. But not
// if two that have come round are too far apart in speed to be two of three.
pub fn Scan.may_hide_more(self) -> Bool {
  known = @seen().filter(swing => @tells_apart([swing]))
  @misfit_of(@swings) <= steady_misfit
    and known.all(swing => known.all(other => swing.hertz <= most_speed_ratio * other.hertz))
}

// The share of the track that these swings don't account for, from 0 to 1.
pub fn Scan.misfit_of(self, swings: [Swing]) -> F64 {
  spread(@track.without(swings)) / spread(@track.places)
}

fn spread(take places: List<Vector>) -> F64 {
  level(edit places)
  energy(places)
}
