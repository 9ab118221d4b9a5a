// Looks for two or three large swings that were drawn steadily, such as loops within loops.
//
// For a few beats, those look just like one swing that swells and hurries. But a wavering hand
// doesn't go on doing so in time. So this reads as much of a stroke as holds the figure several
// times over, with its tempo left as it was, and the swings have to keep close to all of that.
import ./search { fastest_hertz, find_largest_swings, most_swings }
import ./spot { Vector, energy, level }
import ./stroke { Stroke }
import ./swing { Swing, least_size }
import ./track { Track, usual_seconds }

// Half the size, 1.3 times the speed and three figures are promised, and these leave some room.
const least_size_share = 0.45
const least_speed_ratio = 1.25
const fewest_figures = 2.4

// Three swings are promised up to twelve times apart in speed. Looking further would be slow.
const most_speed_ratio = 13.0

// A large swing can look this small, in a track that's too short for it.
const least_seen_share = 0.15

// The most misfit that a steady hand has, and the most that an exact one has.
const steady_misfit = 0.05
pub const exact_misfit = 0.005

// How much of a stroke's end is read. Even a shaky hand can be steady for less than the usual time.
const least_seconds = 3.3

// At 1.3 times the speed, three figures take ten of the slower swings, of up to ten seconds each.
const most_slow_swings = 10.0
const slowest_swing_seconds = 10.0
pub const longest_seconds = most_slow_swings * slowest_swing_seconds

// `small` is a lesser swing beside two large ones. `misfit` is the share of the track that the
// swings don't account for, from 0 to 1.
pub data Steady { large: List<Swing>, small: Swing?, track: Track, misfit: F64 }

// Reads more and more of the stroke's end, until it holds such swings, or would have if there were
// any.
pub fn steady_swings(stroke: Stroke) -> Steady? {
  longest = min(stroke.seconds(), longest_seconds)
  var seconds = min(least_seconds, longest), top_hertz = fastest_hertz
  var found: Steady? = none, settled_count = 0
  loop {
    track = Track.of(stroke, seconds)
    swings = find_largest_swings(track, top_hertz)
    large = swings.filter(swing => is_large(swing, swings))
    is_long = seconds >= min(usual_seconds, longest)
    if steady_among(swings, large, track) is some(steady) and (is_long or steady.is_exact()) {
      if steady.large.size > settled_count { found = steady }
    }

    // Once the usual time has been read, reading more can only add a swing.
    if is_long { settled_count = found?.large.size else 0 }

    is_unsure = may_hide_more(swings, track)
    watched = if is_unsure { seen_among(swings) } else { large }
    slowest = watched.map(swing => swing.hertz).min() else return found
    has_seen_all = seconds >= min(max(most_slow_swings / slowest, slowest_swing_seconds), longest)
    is_settled = settled_count == most_swings or (settled_count > 0 and not is_unsure)
    if has_seen_all or is_settled { return found }

    // A longer track is costly to search, and holds nothing much faster than these. Small swings
    // don't matter beside a lone large one.
    wanted = if is_long and watched.size == 1 { watched } else { swings }
    top_hertz = min(2.0 * (wanted.map(swing => swing.hertz).max() else slowest), fastest_hertz)
    seconds = min(1.25 * seconds, longest)
  }
}

// The large swings, or else the largest two, if they're distinct and the track keeps close to them.
fn steady_among(swings: [Swing], large: [Swing], track: Track) -> Steady? {
  if large.size < 2 { return none }
  kept = if are_distinct(large, track) { large } else { large[..2] }
  if not are_distinct(kept, track) { return none }

  others = swings[kept.size..].filter(swing => not kept.any(other => swing.is_waver_of(other)))
  misfit = misfit_of(track, kept + others)
  if misfit > steady_misfit { return none }

  // One that has hardly come round is only the hand wandering across the page.
  small = others.first_where(swing => are_distinct([swing], track))
  Steady { large: kept, small, track, misfit }
}

// Whether each is more than a tremble, and the track is long enough to tell it from the others.
fn are_distinct(swings: [Swing], track: Track) -> Bool {
  var slower = 0.0
  for swing in from_slowest(swings) {
    if swing.size() < least_size or swing.hertz < least_speed_ratio * slower { return false }

    // A figure takes at least one slow swing, and as long as the next needs to gain a turn on it.
    if (swing.hertz - slower) * track.seconds() < fewest_figures { return false }
    slower = swing.hertz
  }

  true
}

// While the hand keeps steady, a swing that looks small may yet prove large, or to be two. But not
// if two that have come round are too far apart in speed to be two of three.
pub fn may_hide_more(swings: [Swing], track: Track) -> Bool {
  known = seen_among(swings).filter(swing => are_distinct([swing], track))
  misfit_of(track, swings) <= steady_misfit
    and known.all(swing => known.all(other => swing.hertz <= most_speed_ratio * other.hertz))
}

fn seen_among(swings: [Swing]) -> List<Swing> {
  swings.filter(swing => swing.size() >= least_seen_share * swings[0].size())
}

// The largest swing has to come first.
pub fn is_large(swing: Swing, swings: [Swing]) -> Bool {
  swing.size() >= least_size_share * swings[0].size()
}

fn misfit_of(track: Track, swings: [Swing]) -> F64 {
  spread(track.without(swings)) / spread(track.places)
}

fn spread(take places: List<Vector>) -> F64 {
  level(edit places)
  energy(places)
}

fn from_slowest(swings: [Swing]) -> List<Swing> {
  swings.sorted_by(swing => swing.hertz.ordered_bits())
}

pub fn Steady.slowest_hertz(self) -> F64 { from_slowest(@large)[0].hertz }

pub fn Steady.is_exact(self) -> Bool { @misfit <= exact_misfit }

// From the slowest to the fastest.
pub fn Steady.swings(self) -> List<Swing> {
  from_slowest(if @small is some(small) { @large + [small] } else { @large })
}

// Whether another reading has each large swing. The shakier the hand, the more two may differ.
pub fn Steady.is_among(self, swings: [Swing]) -> Bool {
  leeway = @misfit.sqrt()
  @large.all(own => swings.any(swing => {
    swing.hertz.is_near(own.hertz, (0.01 + 0.2 * leeway) * own.hertz)
      and swing.size().is_near(own.size(), 50.0 + leeway * own.size())
  }))
}
