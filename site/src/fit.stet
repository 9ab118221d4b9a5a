// Decides whether a stroke has a rhythm, and if so which pendulums would carry it on.
import ./beat { read_by_beat }
import ./move_by_likeness { cut_by_likeness }
import ./move_by_turns { ByTurns, cut_by_turns }
import ./rest { seconds_left_at_end, without_end_rests, without_rests }
import ./steady { steady_swings }
import ./stroke { Stroke }
import ./survey { recent_middle }
import ./swing { least_size, sum_at }
import ./track { Track }
import ./verdict { Fit, Verdict, is_too_slow }

// The pen went on for `unread` seconds after the part of the stroke that was judged.
data Judgment { verdict: Verdict, unread: F64 }

pub fn judge(stroke: Stroke) -> Verdict {
  Judgment { verdict, unread } = judge_between_moves(stroke)
  :fitted(fit) = verdict else return verdict

  // What's left out as a rest may only be the turn of a zigzag, unless it took longer than that.
  lingered = seconds_left_at_end(stroke)
  turned = if lingered * fit.beat() <= 0.5 { lingered } else { 0.0 }
  :fitted(wound_to_lift(fit, stroke, unread + turned))
}

// A move can spoil the very fit that moves are found by. So the loops between any moves are read
// alone too, and overrule a reading that differs. Only exact ones overrule a refusal, so that
// cutting an aimless scribble can't give it another chance.
fn judge_between_moves(stroke: Stroke) -> Judgment {
  ByTurns { cut: found, is_exact } = cut_by_turns(stroke)
  cut = found else return judge_loops(stroke, may_have_move: not is_exact)
  whole = judge_loops(stroke, may_have_move: true)
  if whole.verdict is :refused(_) and not is_exact { return whole }

  Judgment { verdict, unread } = judge_loops(cut.loops, may_have_move: not is_exact)
  :fitted(fit) = verdict else return whole

  // With no move after the loops, their timing at the lift has to be right too.
  stands = whole.verdict is :fitted(rough)
    and is_like(rough, fit)
    and (cut.seconds_after() > 0.0 or is_in_step(rough, fit, whole.unread - unread))
  if stands {
    whole
  } else {
    Judgment { verdict, unread: unread + seconds_left_at_end(cut.loops) + cut.seconds_after() }
  }
}

// Whether both are the same figure, within half of what a move may change it by.
fn is_like(fit: Fit, other: Fit) -> Bool {
  if fit.swings.size != other.swings.size or (fit.middle - other.middle).length() > 100.0 {
    return false
  }

  for i, wanted in other.swings {
    if not fit.swings[i].hertz.is_near(wanted.hertz, 0.02 * wanted.hertz) { return false }
    if not fit.swings[i].size().is_near(wanted.size(), 125.0) { return false }
  }

  true
}

// Whether each bob will be within 9° of where a like fit's is now, this many seconds on.
fn is_in_step(fit: Fit, other: Fit, seconds: F64) -> Bool {
  for i, wanted in other.swings {
    gap = (fit.swings[i].at(seconds) - wanted.start).length()
    if gap > 0.15 * max(wanted.size(), least_size) { return false }
  }

  true
}

// Whether a stroke is fitted is settled before its moves are looked for. An exact hand has none,
// though a figure that's slow to come round again can look as if it had.
fn judge_loops(stroke: Stroke, may_have_move: Bool) -> Judgment {
  moving = moving_part(stroke)
  verdict = judge_whole(moving)
  if may_have_move
      and verdict is :fitted(rough)
      and fit_without_moves(moving, rough) is some((fit, unread)) {
    return Judgment { verdict: :fitted(fit), unread }
  }

  Judgment { verdict, unread: 0.0 }
}

// Steady swings can all but cancel for a while. That looks like a stop, but leaving it out would
// break their beat.
fn moving_part(stroke: Stroke) -> Stroke {
  (moving, unbroken) = (without_rests(stroke), without_end_rests(stroke))
  if moving == unbroken { return moving }
  steady = steady_swings(unbroken) else return moving
  is_steadier = steady.is_exact() or steady.misfit < (steady_swings(moving)?.misfit else 1.0)
  if is_steadier { unbroken } else { moving }
}

// Reads a stroke's loops again, if there's a move at either end. Also gives the seconds that the
// move after them took.
fn fit_without_moves(stroke: Stroke, rough: Fit) -> (Fit, F64)? {
  cut = try cut_by_likeness(stroke, rough.beat())
  :fitted(fit) = judge_whole(cut.loops) else return none

  // A shorter stroke may take a wandering middle for a slow swing, which it's too short to confirm.
  seconds = cut.seconds()
  if rough.is_confirmed_by(seconds) and not fit.is_confirmed_by(seconds) { return none }
  (fit, cut.seconds_after())
}

// The pen went on for `unread_seconds` after the part that was fitted. This winds the swings on by
// as much of that as brings them nearest to the lift, so that the web needn't cut across its loops.
fn wound_to_lift(fit: Fit, stroke: Stroke, unread_seconds: F64) -> Fit {
  if unread_seconds == 0.0 { return fit }
  most = min(unread_seconds, 1.0 / fit.beat())

  // Where the pen had just been tells which way it was going.
  just = 0.125 / fit.beat()
  places = Track.at_times(stroke, [-just, 0.0]).places.map(place => place - fit.middle)
  nearest = List.filled_by(65, i => most * F64(i) / 64.0).min_by(time => {
    (sum_at(fit.swings, time) - places[1]).length_squared()
      + 0.1 * (sum_at(fit.swings, time - just) - places[0]).length_squared()
  })

  Fit { swings: fit.swings.map(swing => swing.wound_on(nearest else 0.0)), middle: fit.middle }
}

// A hand that wavers gives a second swing too, so the usual reading is wary of those, and can lose
// a real one. Steady swings overrule it if it has.
fn judge_whole(stroke: Stroke) -> Verdict {
  usual = read_by_beat(stroke)
  if usual is :refused(:too_fast) { return usual }
  steady = steady_swings(stroke) else return usual
  stands = if usual is :fitted(fit) { steady.is_among(fit.swings) } else { not steady.is_exact() }
  swings = steady.swings()
  if stands or is_too_slow(swings[0].hertz) { return usual }
  :fitted(Fit { swings, middle: recent_middle(steady.track, swings, steady.slowest_hertz()) })
}
