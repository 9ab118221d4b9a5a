// Decides whether a stroke has a rhythm, and if so which pendulums would carry it on.
//
// No one reading suits every hand, so this file has the order in which they're tried, and the rules
// for when a later one overrules an earlier. `judge` estimates the whole stroke, then the loops
// between its moves, and winds the better of the two to the lift. Each `estimate` leaves out the
// rests, reads the swings, and reads them again without any short move. Each time that the swings
// are read, it's by the beat and then as steady ones.
import ./beat { read_by_beat }
import ./move_by_likeness { cut_by_likeness }
import ./move_by_turns { ByTurns, cut_by_turns }
import ./moves { Cut }
import ./rest { seconds_left_at_end, without_end_rests, without_rests }
import ./steady { Steady, steady_swings }
import ./stroke { Stroke }
import ./swing { least_size }
import ./verdict { Fit, Verdict, is_too_slow }
import ./winding { wound_to_lift }

// Two fits are the same figure within half of what a move may change one by. That's 2% in speed,
// 2.5 points of the paper's width in size from end to end, and 1% of it for the middle.
const like_speed_share = 0.02
const like_size_gap = 125.0
const like_middle_gap = 100.0

// Two bobs are in step if they're this share of their size apart. On a circle that's under 9°, and
// timings are promised within 10°.
const in_step_share = 0.15

// After the part of the stroke that was fitted, the pen went on for `unread_seconds` until its last
// rest, or until the lift if there's none.
data Estimate { verdict: Verdict, unread_seconds: F64 = 0.0 }

pub fn judge(stroke: Stroke) -> Verdict {
  // 1. Estimate the whole stroke. If an exact hand has no move by its turns, none is looked for by
  // likeness, since a figure that's slow to come round again can look as if it had one.
  ByTurns { cut: found, is_exact } = cut_by_turns(stroke)
  var best = estimate(stroke, may_have_move: found is not none or not is_exact)

  // 2. Estimate the loops between the moves, which may have spoiled that. Only exact loops overrule
  // a refusal, so that cutting an aimless scribble can't give it another chance.
  if found is some(cut) and (is_exact or best.verdict is :fitted(_)) {
    loops = estimate(cut.loops, may_have_move: not is_exact)
    if loops_overrule(best, loops, cut) { best = loops.in_whole_stroke(cut) }
  }

  // 3. Wind the swings on to the lift.
  :fitted(fit) = best.verdict else return best.verdict
  :fitted(wound_to_lift(fit, stroke, best.unread_seconds))
}

fn estimate(stroke: Stroke, may_have_move: Bool) -> Estimate {
  // Leave out the rests, and read the swings. That settles whether the stroke is fitted.
  moving = moving_part(stroke)
  first = Estimate { verdict: read_swings(moving) }
  :fitted(rough) = first.verdict else return first

  // Cut off any short move, now that the beat is known, and read them again.
  if not may_have_move { return first }
  cut = cut_by_likeness(moving, rough.beat()) else return first
  :fitted(fit) = read_swings(cut.loops) else return first

  // That overrules the first reading, unless it has taken a wandering middle for a slow swing,
  // which the shorter stroke can't confirm.
  if rough.is_confirmed_by(cut.seconds()) and not fit.is_confirmed_by(cut.seconds()) {
    return first
  }

  Estimate { verdict: :fitted(fit), unread_seconds: cut.seconds_after() }
}

fn read_swings(stroke: Stroke) -> Verdict {
  by_beat = read_by_beat(stroke)
  if by_beat is :refused(:too_fast) { return by_beat }
  steady = steady_swings(stroke) else return by_beat
  if steady_overrules(by_beat, steady) { :fitted(steady.fit()) } else { by_beat }
}

// The stroke without its rests. But steady swings can all but cancel for a while. That looks like a
// stop, and leaving it out would break their beat, so it's kept if they're steadier with it.
fn moving_part(stroke: Stroke) -> Stroke {
  (moving, unbroken) = (without_rests(stroke), without_end_rests(stroke))
  if moving == unbroken { return moving }
  steady = steady_swings(unbroken) else return moving
  is_steadier = steady.is_exact() or steady.misfit < (steady_swings(moving)?.misfit else 1.0)
  if is_steadier { unbroken } else { moving }
}

// A hand that wavers gives a second swing too, so the reading by the beat is wary of those, and can
// lose a real one. Steady swings overrule it if it has, and exact ones overrule its refusal.
fn steady_overrules(by_beat: Verdict, steady: Steady) -> Bool {
  if is_too_slow(steady.swings()[0].hertz) { return false }
  if by_beat is :fitted(fit) { not steady.is_among(fit.swings) } else { steady.is_exact() }
}

// Loops that are fitted overrule the whole stroke if it's refused, or gives another figure. With no
// move after them, it has to have their timing at the lift too.
fn loops_overrule(whole: Estimate, loops: Estimate, cut: Cut) -> Bool {
  :fitted(fit) = loops.verdict else return false
  :fitted(rough) = whole.verdict else return true
  lead = whole.unread_seconds - loops.unread_seconds
  not are_alike(rough, fit) or (cut.seconds_after() == 0.0 and not are_in_step(rough, lead, fit))
}

// An estimate of a cut's loops counts its unread time only up to where they seem to rest, as they
// may at a slow turn. In the whole stroke the pen went on, through that time and then the move.
fn Estimate.in_whole_stroke(self, cut: Cut) -> Estimate {
  unread_seconds = @unread_seconds + seconds_left_at_end(cut.loops) + cut.seconds_after()
  Estimate { ..self, unread_seconds }
}

fn are_alike(rough: Fit, fit: Fit) -> Bool {
  if rough.swings.size != fit.swings.size { return false }
  if (rough.middle - fit.middle).length() > like_middle_gap { return false }
  for i, wanted in fit.swings {
    swing = rough.swings[i]
    if not swing.hertz.is_near(wanted.hertz, like_speed_share * wanted.hertz) { return false }
    if not swing.size().is_near(wanted.size(), like_size_gap) { return false }
  }

  true
}

// Whether each of the rough fit's bobs will be where the other's is now, `lead` seconds on. The two
// have to be alike.
fn are_in_step(rough: Fit, lead: F64, fit: Fit) -> Bool {
  for i, wanted in fit.swings {
    gap = (rough.swings[i].at(lead) - wanted.start).length()
    if gap > in_step_share * max(wanted.size(), least_size) { return false }
  }

  true
}
