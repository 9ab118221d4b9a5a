// Finds a move at either end of a stroke, however long or slow, before anything is known of its
// loops.
//
// A pen that moves straight never turns back. So whatever lies between its first turn and its last
// is all loops, and shows their figure. They go on each way for as long as the pen keeps to that.
import vectors { vec2 }
import ./rest { patch_width }
import ./scan { Scan, exact_misfit }
import ./spot { Vector, mean, scatter }
import ./stray { Span }
import ./stroke { Mark, Stroke }
import ./swing { Swing, sum_at }
import ./track { usual_seconds }

// A pen has left its figure when it's this many times as far off as it usually is. But a shaky hand
// does that now and then, so it's only a move if the pen goes on to be much farther off.
const leaving_errors = 4.0
const moving_errors = 10.0

// A pen is usually off by this much for moving in whole pixels.
const pixel_error = 5.0

// The figure is known once its swings have come round this many times. Until then, this much more
// of the loops is read each time.
const fewest_rounds = 3.0
const growth = 1.5

// The swings' time zero is `until` on the stroke's own clock. `error` is how far off them the pen
// usually was.
data Figure { swings: List<Swing>, middle: Vector, until: F64, error: F64, is_exact: Bool }

// `span` holds the loops, and is none if there's no move at either end. `is_exact` says that the
// hand kept exactly to one figure.
pub data Ends { span: Span?, is_exact: Bool }

pub fn ends_of(stroke: Stroke) -> Ends {
  marks = stroke.marks()
  lift = marks[marks.size - 1]
  first = count_until_turn(marks)
  last = marks.size - 1 - count_until_turn(marks.reversed())
  if first >= last { return Ends { span: none, is_exact: false } }

  figure =
    figure_in(stroke, Span { from: marks[first].time_from(lift), to: marks[last].time_from(lift) })
  from = first - figure.count_until_move(marks[..first].reversed(), lift)
  to = last + figure.count_until_move(marks[last + 1..], lift)
  span = Span { from: marks[from].time_from(lift), to: marks[to].time_from(lift) }
  Ends { span: if to - from + 1 < marks.size { span } else { none }, is_exact: figure.is_exact }
}

// How many marks come before the pen has turned back, across the sheet or down it.
fn count_until_turn(marks: [Mark]) -> Int {
  ways = [vec2(1.0, 0.0), vec2(-1.0, 0.0), vec2(0.0, 1.0), vec2(0.0, -1.0)]
  ways.filter_map(way => first_turn_from(way, marks)).min() else marks.size
}

// A rest doesn't count as turning back, and nor does a move that's a little bowed.
fn first_turn_from(way: Vector, marks: [Mark]) -> Int? {
  var peak = marks[0].spot.vector(), least = peak.dot(way), rise = 0.0
  for i, mark in marks {
    place = mark.spot.vector()
    least = min(least, place.dot(way))
    back = peak - place
    if back.dot(way) < 0.0 { (peak, rise) = (place, place.dot(way) - least) }
    if rise > patch_width and back.dot(way) > max(patch_width, back.length() / 2.0) { return i }
  }

  none
}

// Reads more and more of the span's end, until its slowest swing has come round often enough.
fn figure_in(stroke: Stroke, span: Span) -> Figure {
  loops = stroke.between(span.from, span.to)
  var scan = Scan(loops, usual_seconds)
  while not has_shown_figure(scan) { scan = scan.widened(loops, growth, scan.swings) }

  swings = without_small_wavers(scan)
  left = scan.track.without(swings)
  is_exact = scatter(left) <= exact_misfit.sqrt() * scatter(scan.track.places)
  Figure {
    swings,
    middle: mean(left),
    until: span.to,
    error: scatter(left) + pixel_error,
    is_exact,
  }
}

fn has_shown_figure(scan: Scan) -> Bool {
  watched = if scan.may_hide_more() { scan.swings } else { without_small_wavers(scan) }
  scan.has_read_rounds(watched, fewest_rounds)
}

// Wavers can follow a shaky hand closely, but can't tell where it will go next.
fn without_small_wavers(scan: Scan) -> List<Swing> {
  scan.swings.filter(swing => {
    scan.is_large(swing) or not scan.swings.any(other => swing.is_waver_of(other))
  })
}

// How many of these marks, which lead away from the loops, are still part of them.
fn Figure.count_until_move(self, marks: [Mark], lift: Mark) -> Int {
  errors = marks.map(mark => {
    (mark.spot.vector() - @middle - sum_at(@swings, mark.time_from(lift) - @until)).length()
      / @error
  })

  farthest = errors.find_where(error => error > moving_errors) else return marks.size
  errors.find_where(error => error > leaving_errors) else farthest
}
