// Looks for two large swings that were drawn steadily, such as loops within loops.
//
// For a few beats, those look just like one swing that swells and hurries. But a wavering hand
// doesn't go on doing so in time. So this reads as much of a stroke as holds the figure several
// times over, with its tempo left as it was, and the swings have to keep close to all of that.
import ./search { fastest_hertz, find_largest_swings }
import ./spot { Vector, energy, level }
import ./stroke { Stroke }
import ./swing { Swing, least_size }
import ./track { Track }

// Half the size, 1.3 times the speed and three figures are promised, and these leave some room.
const least_size_share = 0.45
const least_speed_ratio = 1.25
const fewest_figures = 2.4

// The most misfit that a steady hand has, and the most that an exact one has.
const steady_misfit = 0.05
pub const exact_misfit = 0.005

// How much of a stroke's end is read. Even a shaky hand can be steady for less than the usual time.
const least_seconds = 3.3
pub const usual_seconds = 8.0

// At 1.3 times the speed, three figures take ten of the slower swings, of up to ten seconds each.
const most_slow_swings = 10.0
const slowest_swing_seconds = 10.0
pub const longest_seconds = most_slow_swings * slowest_swing_seconds

// `misfit` is the share of the track that the swings don't account for, from 0 to 1.
pub data Pair { slow: Swing, fast: Swing, third: Swing?, track: Track, misfit: F64 }

// Reads more and more of the stroke's end, until it holds a pair, or would have if there were one.
pub fn steady_pair(stroke: Stroke) -> Pair? {
  longest = min(stroke.seconds(), longest_seconds)
  var seconds = min(least_seconds, longest), top_hertz = fastest_hertz
  var found: Pair? = none
  loop {
    track = Track.of(stroke, seconds)
    swings = find_largest_swings(track, top_hertz)
    large = swings.filter(swing => is_large(swing, swings))
    is_long = seconds >= min(usual_seconds, longest)
    if large.size >= 2 and pair_of(swings, track) is some(pair) and (is_long or pair.is_exact()) {
      found = pair
    }

    slowest = large.map(swing => swing.hertz).min() else return found
    has_seen_all = seconds >= min(max(most_slow_swings / slowest, slowest_swing_seconds), longest)
    if has_seen_all or (is_long and found is not none) { return found }

    // A longer track is costly to search, and holds nothing much faster than these. Small swings
    // don't matter beside a lone large one.
    wanted = if is_long and large.size == 1 { large } else { swings }
    top_hertz = min(2.0 * (wanted.map(swing => swing.hertz).max() else slowest), fastest_hertz)
    seconds = min(1.25 * seconds, longest)
  }
}

// The first two swings, if they're far enough apart in speed and the track keeps close to them.
fn pair_of(swings: [Swing], track: Track) -> Pair? {
  (slow, fast) = if swings[0].hertz < swings[1].hertz {
    (swings[0], swings[1])
  } else {
    (swings[1], swings[0])
  }

  if fast.hertz < least_speed_ratio * slow.hertz or swings[1].size() < least_size { return none }

  // A figure takes at least one slow swing, and as long as the fast one needs to gain a turn on it.
  if min(slow.hertz, fast.hertz - slow.hertz) * track.seconds() < fewest_figures { return none }

  others = swings[2..].filter(swing => not swing.is_waver_of(slow) and not swing.is_waver_of(fast))
  misfit = misfit_of(track, [slow, fast] + others)
  if misfit > steady_misfit { return none }

  // One that has hardly come round is only the hand wandering across the page.
  third = others.first_where(swing => {
    swing.hertz * track.seconds() >= fewest_figures and swing.size() >= least_size
  })

  Pair { slow, fast, third, track, misfit }
}

// The largest swing has to come first.
pub fn is_large(swing: Swing, swings: [Swing]) -> Bool {
  swing.size() >= least_size_share * swings[0].size()
}

fn misfit_of(track: Track, swings: [Swing]) -> F64 {
  spread(track.without(swings)) / spread(track.places)
}

fn spread(take places: List<Vector>) -> F64 {
  level(edit places)
  energy(places)
}

pub fn Pair.is_exact(self) -> Bool { @misfit <= exact_misfit }

// From the slowest to the fastest.
pub fn Pair.swings(self) -> List<Swing> {
  third = @third else return [@slow, @fast]
  [@slow, @fast, third].sorted_by(swing => swing.hertz.ordered_bits())
}

// Whether another reading has both swings. The shakier the hand, the more two readings may differ.
pub fn Pair.is_among(self, swings: [Swing]) -> Bool {
  leeway = @misfit.sqrt()
  [@slow, @fast].all(own => swings.any(swing => {
    swing.hertz.is_near(own.hertz, (0.01 + 0.2 * leeway) * own.hertz)
      and swing.size().is_near(own.size(), 50.0 + leeway * own.size())
  }))
}
