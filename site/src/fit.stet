// Decides whether a stroke has a rhythm, and if so which pendulums would carry it on.
import vectors { vec2 }
import ./move_by_likeness { cut_by_likeness }
import ./move_by_turns { ByTurns, cut_by_turns }
import ./repetition { repetition }
import ./rest { seconds_left_at_end, without_end_rests, without_rests }
import ./search { Finding, fastest_hertz, find_swings }
import ./spot { Vector, energy, mean }
import ./steady { steady_swings }
import ./stroke { Stroke }
import ./swing { Swing, from_slowest, least_size, sum_at }
import ./tempo { even_times }
import ./track { Track, retimed, retimed_seconds, usual_seconds }

const fewest_beats = 2.4
const shortest_seconds = 0.6

// How much of a stroke's end is read, and how closely that has to repeat itself.
data Stretch { seconds: F64, least_repetition: F64 }

const orbit_stretch = Stretch { seconds: 25.0, least_repetition: 0.8 }
const usual_stretch = Stretch { seconds: usual_seconds, least_repetition: 0.8 }
const short_stretch = Stretch { seconds: 3.5, least_repetition: 0.9 }

// Loops of ten seconds each are promised, and this leaves room for a hand that drags.
const longest_loop_seconds = 12.0

// Retiming gives an aimless scribble many more chances to look like loops, so it has to find more
// of them, and steadier ones. It asks the most of a stretch that leaves out the stroke's beginning.
const fewest_retimed_loops = 2.7
const least_whole_repetition = 0.9
const least_part_repetition = 0.98

// Retiming a stretch of more beats than this would blur them.
const most_retimed_beats = 16.0

// A track can't show a swing of 15 Hz, which takes just two of its ticks.
const fastest_seen_hertz = 14.0

// Why a stroke can't be fitted.
pub type Shortfall = too_few_loops | too_irregular | too_slow | too_fast

// The swings run from the slowest to the fastest, and their time zero is the lift, or the start of
// a rest before it. They swing round `middle`.
pub data Fit { swings: List<Swing>, middle: Vector } where 2 <= swings.size <= 3

pub type Verdict = fitted(Fit) | refused(Shortfall)

// Whether the swings all keep close to one line, as a zigzag's do.
pub fn Fit.is_flat(self) -> Bool {
  ends = @swings.flat_map(swing => [swing.start, swing.quarter])
  area = ends.sum(end => ends.sum(other => end.cross(other).powi(2))).sqrt()
  area < 0.25 * energy(ends)
}

// The speed of the slowest swing that's large enough to shape the figure.
fn Fit.loop_hertz(self) -> F64 {
  large_among(@swings).map(swing => swing.hertz).min() else 0.0
}

fn large_among(swings: [Swing]) -> List<Swing> {
  swings.filter(swing => swings.all(other => swing.size() >= 0.4 * other.size()))
}

// The speed of the most vigorous swing.
fn Fit.beat(self) -> F64 { @swings.max_by(swing => swing.vigor())?.hertz else 0.0 }

// The pen went on for `unread` seconds after the part of the stroke that was judged.
data Judgment { verdict: Verdict, unread: F64 }

pub fn judge(stroke: Stroke) -> Verdict {
  Judgment { verdict, unread } = judge_between_moves(stroke)
  :fitted(fit) = verdict else return verdict

  // What's left out as a rest may only be the turn of a zigzag, unless it took longer than that.
  lingered = seconds_left_at_end(stroke)
  turned = if lingered * fit.beat() <= 0.5 { lingered } else { 0.0 }
  :fitted(fit.wound_to_lift(stroke, unread + turned))
}

// A move can spoil the very fit that moves are found by. So the loops between any moves are read
// alone too, and overrule a reading that differs. Only exact ones overrule a refusal, so that
// cutting an aimless scribble can't give it another chance.
fn judge_between_moves(stroke: Stroke) -> Judgment {
  ByTurns { cut: found, is_exact } = cut_by_turns(stroke)
  cut = found else return judge_loops(stroke, may_have_move: not is_exact)
  whole = judge_loops(stroke, may_have_move: true)
  if whole.verdict is :refused(_) and not is_exact { return whole }

  Judgment { verdict, unread } = judge_loops(cut.loops, may_have_move: not is_exact)
  :fitted(fit) = verdict else return whole

  // With no move after the loops, their timing at the lift has to be right too.
  stands = whole.verdict is :fitted(rough)
    and rough.is_like(fit)
    and (cut.seconds_after() > 0.0 or rough.is_in_step(fit, whole.unread - unread))
  if stands {
    whole
  } else {
    Judgment { verdict, unread: unread + seconds_left_at_end(cut.loops) + cut.seconds_after() }
  }
}

// Whether both are the same figure, within half of what a move may change it by.
fn Fit.is_like(self, other: Fit) -> Bool {
  if @swings.size != other.swings.size or (@middle - other.middle).length() > 100.0 { return false }
  for i, wanted in other.swings {
    if not @swings[i].hertz.is_near(wanted.hertz, 0.02 * wanted.hertz) { return false }
    if not @swings[i].size().is_near(wanted.size(), 125.0) { return false }
  }

  true
}

// Whether each bob will be within 9° of where a like fit's is now, this many seconds on.
fn Fit.is_in_step(self, other: Fit, seconds: F64) -> Bool {
  for i, wanted in other.swings {
    gap = (@swings[i].at(seconds) - wanted.start).length()
    if gap > 0.15 * max(wanted.size(), least_size) { return false }
  }

  true
}

// Whether a stroke is fitted is settled before its moves are looked for. An exact hand has none,
// though a figure that's slow to come round again can look as if it had.
fn judge_loops(stroke: Stroke, may_have_move: Bool) -> Judgment {
  moving = moving_part(stroke)
  verdict = judge_whole(moving)
  if may_have_move
      and verdict is :fitted(rough)
      and fit_without_moves(moving, rough) is some((fit, unread)) {
    return Judgment { verdict: :fitted(fit), unread }
  }

  Judgment { verdict, unread: 0.0 }
}

// Steady swings can all but cancel for a while. That looks like a stop, but leaving it out would
// break their beat.
fn moving_part(stroke: Stroke) -> Stroke {
  (moving, unbroken) = (without_rests(stroke), without_end_rests(stroke))
  if moving == unbroken { return moving }
  steady = steady_swings(unbroken) else return moving
  is_steadier = steady.is_exact() or steady.misfit < (steady_swings(moving)?.misfit else 1.0)
  if is_steadier { unbroken } else { moving }
}

// Reads a stroke's loops again, if there's a move at either end. Also gives the seconds that the move
// after them took.
fn fit_without_moves(stroke: Stroke, rough: Fit) -> (Fit, F64)? {
  cut = try cut_by_likeness(stroke, rough.beat())
  :fitted(fit) = judge_whole(cut.loops) else return none

  // A shorter stroke may take a wandering middle for a slow swing, which it's too short to confirm.
  seconds = cut.seconds()
  if fit.loop_hertz() * seconds < 2.0 <= rough.loop_hertz() * seconds { return none }
  (fit, cut.seconds_after())
}

// The pen went on for `unread_seconds` after the part that was fitted. This winds the swings on by
// as much of that as brings them nearest to the lift, so that the web needn't cut across its loops.
fn Fit.wound_to_lift(self, stroke: Stroke, unread_seconds: F64) -> Fit {
  if unread_seconds == 0.0 { return self }
  most = min(unread_seconds, 1.0 / @beat())

  // Where the pen had just been tells which way it was going.
  just = 0.125 / @beat()
  places = Track.at_times(stroke, [-just, 0.0]).places.map(place => place - @middle)
  nearest = List.filled_by(65, i => most * F64(i) / 64.0).min_by(time => {
    (sum_at(@swings, time) - places[1]).length_squared()
      + 0.1 * (sum_at(@swings, time - just) - places[0]).length_squared()
  })

  Fit { swings: @swings.map(swing => swing.wound_on(nearest else 0.0)), middle: @middle }
}

// A hand that wavers gives a second swing too, so the usual reading is wary of those, and can lose
// a real one. Steady swings overrule it if it has.
fn judge_whole(stroke: Stroke) -> Verdict {
  usual = judge_by_beat(stroke)
  if usual is :refused(:too_fast) { return usual }
  steady = steady_swings(stroke) else return usual
  stands = if usual is :fitted(fit) { steady.is_among(fit.swings) } else { not steady.is_exact() }
  swings = steady.swings()
  if stands or swings[0].hertz * longest_loop_seconds < 1.0 { return usual }
  :fitted(Fit { swings, middle: recent_middle(steady.track, swings, steady.slowest_hertz()) })
}

// Most strokes are settled by their last few seconds. But those can't show slow loops, and only
// give a guess at a swing that doesn't come round twice in them.
fn judge_by_beat(stroke: Stroke) -> Verdict {
  first = judge_last_seconds(stroke)
  match first {
    :refused(:too_fast) => first
    :refused(_) => {
      second = judge_at_any_pace(stroke)
      if second is :refused(:too_few_loops) { first } else { second }
    }
    :fitted(fit) if fit.loop_hertz() * usual_seconds >= 2.0 => first
    :fitted(guess) => :fitted(better_than_guess(stroke, guess) else guess)
  }
}

// Reads more of the stroke, for a slow swing that its last few seconds could only guess at.
fn better_than_guess(stroke: Stroke, guess: Fit) -> Fit? {
  can_retime = guess.beat() * usual_seconds <= most_retimed_beats
  if can_retime and judge_at_any_pace(stroke) is :fitted(fit) { return fit }

  // Retiming blurs quick curls, so an orbit that they go round is looked for at their own pace. It
  // has to be too slow for the usual stretch, and to have come round twice.
  :fitted(fit) = judge_end(stroke, orbit_stretch) else return none
  orbit_seconds = 1.0 / fit.loop_hertz()
  seconds = min(orbit_stretch.seconds, stroke.seconds())
  if usual_seconds < orbit_seconds <= seconds / 2.0 { fit } else { none }
}

// People often take a while to find their rhythm, so a stroke that's refused gets a second chance
// on its last few seconds. Those have to be more regular, since a short stretch of anything may
// happen to repeat.
fn judge_last_seconds(stroke: Stroke) -> Verdict {
  verdict = judge_end(stroke, usual_stretch)
  if verdict is :fitted(_) or stroke.seconds() <= short_stretch.seconds { return verdict }
  second = judge_end(stroke, short_stretch)
  if second is :fitted(_) { second } else { verdict }
}

fn judge_end(stroke: Stroke, stretch: Stretch) -> Verdict {
  drawn = Track.of(stroke, stretch.seconds)
  if is_too_fast(drawn) { return :refused(:too_fast) }
  if stroke.seconds() < shortest_seconds { return :refused(:too_few_loops) }
  (track, finding) = best_reading(stroke, drawn)
  beat = leading_hertz(finding)
  beats = beat * track.seconds()
  if beats < fewest_beats { return :refused(:too_few_loops) }

  // Several pendulums may never come back into step, so a close fit to many beats counts too.
  is_close = finding.explained >= 0.95 and beats >= 7.0
  if not is_close and repetition(track, beat) < stretch.least_repetition {
    return :refused(:too_irregular)
  }

  :fitted(fit_to(track, finding))
}

// Whether a swing that shapes the figure is faster than any pendulum. The search would otherwise
// settle for a slower one that hardly fits.
fn is_too_fast(track: Track) -> Bool {
  swings = without_wavers(find_swings(track, top_hertz: fastest_seen_hertz).swings)
  large_among(swings).any(swing => {
    swing.hertz > fastest_hertz
      and swing.size() >= least_size
      and swing.hertz * track.seconds() >= fewest_beats
  })
}

// Reads more and more of the stroke's end, each time retimed to a pace that suits the search, until
// it holds enough steady loops.
fn judge_at_any_pace(stroke: Stroke) -> Verdict {
  var seconds = min(usual_seconds, stroke.seconds())
  loop {
    redrawn = retimed(stroke, seconds)
    (track, finding) = best_reading(redrawn, Track.of(redrawn, retimed_seconds))
    is_last =
      seconds == stroke.seconds() or leading_hertz(finding) * track.seconds() > most_retimed_beats
    least_repetition = if is_last { least_whole_repetition } else { least_part_repetition }
    verdict = judge_retimed(track, finding, Stretch { seconds, least_repetition })
    if is_last or verdict is :fitted(_) | :refused(:too_slow) { return verdict }
    seconds = min(1.2 * seconds, stroke.seconds())
  }
}

fn judge_retimed(track: Track, finding: Finding, stretch: Stretch) -> Verdict {
  beat = leading_hertz(finding)
  if beat * track.seconds() < fewest_beats { return :refused(:too_few_loops) }
  fit = fit_to(track, finding)
  if fit.loop_hertz() * track.seconds() < fewest_retimed_loops { return :refused(:too_irregular) }

  // The pendulums swing at the hand's own pace.
  pace = retimed_seconds / stretch.seconds
  swings = fit.swings.map(swing => Swing { ..swing, hertz: swing.hertz * pace })
  if fit.loop_hertz() * pace * longest_loop_seconds < 1.0 { return :refused(:too_slow) }
  if repetition(track, beat, rounds: 2.5) < stretch.least_repetition {
    return :refused(:too_irregular)
  }

  if swings.any(swing => swing.hertz > fastest_hertz) { return :refused(:too_fast) }

  :fitted(Fit { swings, middle: fit.middle })
}

// The speed of the most vigorous swing that's more than a tremble, or zero if there's none.
fn leading_hertz(finding: Finding) -> F64 {
  finding.swings.first_where(swing => swing.size() >= least_size)?.hertz else 0.0
}

fn fit_to(track: Track, finding: Finding) -> Fit {
  swings = from_slowest(at_least_two(without_wavers(finding.swings)))
  Fit { swings, middle: recent_middle(track, swings, leading_hertz(finding)) }
}

// Reads the track as it was drawn, and again with its tempo evened out, loosely and then tightly.
// Evening can also smear two real swings of like speeds, so it has to do clearly better.
fn best_reading(stroke: Stroke, drawn: Track) -> (Track, Finding) {
  var track = drawn, finding = find_swings(drawn)
  beat = finding.swings.first()?.hertz else return (track, finding)
  for span in [0.8, 0.4] {
    even_track = Track.at_times(stroke, even_times(drawn, beat, span))
    even = find_swings(even_track)
    if 1.0 - even.explained < 0.8 * (1.0 - finding.explained) {
      track = even_track
      finding = even
    }
  }

  (track, finding)
}

// Loops that swell, shrink or hurry by accident read as further swings. That's the hand wavering,
// and pendulums for those would only blur the figure.
fn without_wavers(swings: [Swing]) -> List<Swing> {
  swings.filter(swing => not swings.any(other => swing.is_waver_of(other)))
}

// A lone swing is shared between two pendulums that swing at right angles, as in the simplest
// harmonograph. They draw the same ellipse together, but can be tuned apart.
fn at_least_two(swings: [Swing]) -> List<Swing> {
  [lone] = swings else return swings
  [lone.along(vec2(1.0, 0.0)), lone.along(vec2(0.0, 1.0))]
}

// What the pen was swinging round in its last two beats.
fn recent_middle(track: Track, swings: [Swing], beat: F64) -> Vector {
  var middles = List<Vector>()
  for i, place in track.places {
    time = track.time_of(i)
    if time * beat >= -2.0 { middles.push(place - sum_at(swings, time)) }
  }

  mean(middles)
}
