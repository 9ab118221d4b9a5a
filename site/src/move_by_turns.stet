// Finds a move at either end of a stroke, however long or slow, by where the pen first and last
// turns back.
//
// A pen that moves straight never turns back. So whatever lies between its first turn and its last
// is all loops, and shows their figure. They go on each way for as long as the pen keeps to that.
import vectors { vec2 }
import ./moves { Cut }
import ./rest { patch_width, without_end_rests }
import ./scan { Scan, exact_misfit }
import ./spot { Vector, mean, scatter }
import ./stroke { Mark, Stroke }
import ./swing { Swing, sum_at }
import ./track { usual_seconds }

// A pen has left its figure when it's this many times as far off as it usually is. But a shaky hand
// does that now and then, so it's only a move if the pen goes on to be much farther off.
const leaving_errors = 4.0
const moving_errors = 10.0

// A pen is usually off by this much for moving in whole pixels.
const pixel_error = 5.0

// The figure is known once its swings have come round this many times. Until then, this much more
// of the loops is read each time.
const fewest_rounds = 3.0
const growth = 1.5

// Where the loops would have the pen at any time. The swings' time zero is `until` on the stroke's
// own clock, and `error` is how far off them the pen usually was.
data Course { swings: List<Swing>, middle: Vector, until: F64, error: F64, is_exact: Bool }

// `cut` is none if there's no move at either end. `is_exact` says that the hand kept exactly to one
// figure.
pub data ByTurns { cut: Cut?, is_exact: Bool }

// Any rests at the ends are left out first, so the cut's times are from the start of the last rest.
pub fn cut_by_turns(drawn: Stroke) -> ByTurns {
  stroke = without_end_rests(drawn)
  marks = stroke.marks()
  lift = marks[marks.size - 1]
  first = count_until_turn(marks)
  last = marks.size - 1 - count_until_turn(marks.reversed())
  if first >= last { return ByTurns { cut: none, is_exact: false } }

  course = course_of(Cut(stroke, marks[first].time_from(lift), marks[last].time_from(lift)))
  from = first - course.count_until_move(marks[..first].reversed(), lift)
  to = last + course.count_until_move(marks[last + 1..], lift)
  if to - from + 1 == marks.size { return ByTurns { cut: none, is_exact: course.is_exact } }
  cut = Cut(stroke, marks[from].time_from(lift), marks[to].time_from(lift))
  ByTurns { cut, is_exact: course.is_exact }
}

// How many marks come before the pen has turned back, across the sheet or down it.
fn count_until_turn(marks: [Mark]) -> Int {
  ways = [vec2(1.0, 0.0), vec2(-1.0, 0.0), vec2(0.0, 1.0), vec2(0.0, -1.0)]
  ways.filter_map(way => first_turn_from(way, marks)).min() else marks.size
}

// A rest doesn't count as turning back, and nor does a move that's a little bowed.
fn first_turn_from(way: Vector, marks: [Mark]) -> Int? {
  var peak = marks[0].spot.vector(), least = peak.dot(way), rise = 0.0
  for i, mark in marks {
    place = mark.spot.vector()
    least = min(least, place.dot(way))
    back = peak - place
    if back.dot(way) < 0.0 { (peak, rise) = (place, place.dot(way) - least) }
    if rise > patch_width and back.dot(way) > max(patch_width, back.length() / 2.0) { return i }
  }

  none
}

// Reads more and more of the loops' end, until their slowest swing has come round often enough.
fn course_of(cut: Cut) -> Course {
  var scan = Scan(cut.loops, usual_seconds)
  while not has_shown_figure(scan) { scan = scan.widened(cut.loops, growth, scan.swings) }

  swings = without_small_wavers(scan)
  left = scan.track.without(swings)
  is_exact = scatter(left) <= exact_misfit.sqrt() * scatter(scan.track.places)
  Course { swings, middle: mean(left), until: cut.to, error: scatter(left) + pixel_error, is_exact }
}

fn has_shown_figure(scan: Scan) -> Bool {
  watched = if scan.may_hide_more() { scan.swings } else { without_small_wavers(scan) }
  scan.has_read_rounds(watched, fewest_rounds)
}

// Wavers can follow a shaky hand closely, but can't tell where it will go next.
fn without_small_wavers(scan: Scan) -> List<Swing> {
  scan.swings.filter(swing => {
    scan.is_large(swing) or not scan.swings.any(other => swing.is_waver_of(other))
  })
}

// How many of these marks, which lead away from the loops, are still part of them.
fn Course.count_until_move(self, marks: [Mark], lift: Mark) -> Int {
  errors = marks.map(mark => {
    (mark.spot.vector() - @middle - sum_at(@swings, mark.time_from(lift) - @until)).length()
      / @error
  })

  farthest = errors.find_where(error => error > moving_errors) else return marks.size
  errors.find_where(error => error > leaving_errors) else farthest
}
