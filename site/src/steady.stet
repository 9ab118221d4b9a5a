// Looks for two or three large swings that were drawn steadily, such as loops within loops.
//
// For a few beats, those look just like one swing that swells and hurries. But a wavering hand
// doesn't go on doing so in time. So this reads as much of a stroke as holds the figure several
// times over, with its tempo left as it was, and the swings have to keep close to all of that.
import ./scan { Scan, exact_misfit, steady_misfit }
import ./search { most_swings }
import ./stroke { Stroke }
import ./survey { recent_middle }
import ./swing { Swing, from_slowest }
import ./track { Track, usual_seconds }
import ./verdict { Fit }

// How much of a stroke's end is read first, and how much more each time after that. Even a shaky
// hand can be steady for less than the usual time.
const least_seconds = 3.3
const growth = 1.25

// `small` is a lesser swing beside two large ones. `misfit` is the share of the track that the
// swings don't account for, from 0 to 1.
pub data Steady { large: List<Swing>, small: Swing?, track: Track, misfit: F64 }

// Reads more and more of the stroke's end, until it holds such swings, or would have if there were
// any.
pub fn steady_swings(stroke: Stroke) -> Steady? {
  var scan = Scan(stroke, least_seconds)
  var found: Steady? = none, settled_count = 0
  loop {
    large = scan.swings.filter(swing => scan.is_large(swing))
    is_long = scan.has_read(usual_seconds)
    if steady_in(scan, large) is some(steady) and (is_long or steady.is_exact()) {
      if steady.large.size > settled_count { found = steady }
    }

    // Once the usual time has been read, reading more can only add a swing.
    if is_long { settled_count = found?.large.size else 0 }

    is_unsure = scan.may_hide_more()
    watched = if is_unsure { scan.seen() } else { large }
    slowest = watched.map(swing => swing.hertz).min() else return found
    is_settled = settled_count == most_swings or (settled_count > 0 and not is_unsure)
    if scan.has_read_figures(slowest) or is_settled { return found }

    // Small swings don't matter beside a lone large one.
    wanted = if is_long and watched.size == 1 { watched } else { scan.swings }
    scan = scan.widened(stroke, growth, wanted)
  }
}

// The large swings, or else the largest two, if they're distinct and the track keeps close to them.
fn steady_in(scan: Scan, large: [Swing]) -> Steady? {
  if large.size < 2 { return none }
  kept = if scan.tells_apart(large) { large } else { large[..2] }
  if not scan.tells_apart(kept) { return none }

  others = scan.swings[kept.size..].filter(swing => not kept.any(other => swing.is_waver_of(other)))
  misfit = scan.misfit_of(kept + others)
  if misfit > steady_misfit { return none }

  // One that has hardly come round is only the hand wandering across the page.
  small = others.first_where(swing => scan.tells_apart([swing]))
  Steady { large: kept, small, track: scan.track, misfit }
}

pub fn Steady.is_exact(self) -> Bool { @misfit <= exact_misfit }

// From the slowest to the fastest.
pub fn Steady.swings(self) -> List<Swing> {
  from_slowest(if @small is some(small) { @large + [small] } else { @large })
}

pub fn Steady.fit(self) -> Fit {
  Fit { swings: @swings(), middle: recent_middle(@track, @swings(), from_slowest(@large)[0].hertz) }
}

// Whether another reading has each large swing. The shakier the hand, the more two may differ.
pub fn Steady.is_among(self, swings: [Swing]) -> Bool {
  leeway = @misfit.sqrt()
  @large.all(own => swings.any(swing => {
    swing.hertz.is_near(own.hertz, (0.01 + 0.2 * leeway) * own.hertz)
      and swing.size().is_near(own.size(), 50.0 + leeway * own.size())
  }))
}
