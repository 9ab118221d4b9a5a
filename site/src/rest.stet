// Finds where the pen rested, so that a stroke can be read as if it hadn't.
//
// A pen that stays within 1% of one place is resting. But a moving pen is always crossing some
// patch of that size, and a slow one takes a while over it. So only the time that it lingers there
// is left out, and a stroke with no rest is read whole.
import vectors { Vec4, vec4 }
import ./spot { Spot }
import ./stroke { Stroke }

// That's 1% of the sheet each way, and a little more for rounding to the grid.
const patch_width = 203.0

// A rest in mid-stroke has to be told from the turn of a zigzag, which can take five times as long
// as the patch beside it, and from the short stops that are part of a rhythm.
const least_stop_ratio = 8
const least_stop_ms = 400

// A resting pen gets on by fewer of the grid's units than this in a millisecond.
const fastest_creep = 2.0

// The pen was at `spot` this long after it went down.
data Mark { spot: Spot, ms: Int }

// The pen's time in one patch, from `entry`, which is the index of its last mark outside.
data Stay { entry: Int, ms: Int, speed: F64 }

pub fn without_rests(stroke: Stroke) -> Stroke {
  runs = split_at_stops(marks_of(stroke))
    .map(run => until_rest(until_rest(run).reversed()).reversed())
    .filter(run => run.size > 1)
  var joined = Stroke(runs.first()?.first()?.spot else stroke.end())
  for run in runs {
    for i in 1..run.size { joined.move_to(run[i].spot, run[i].ms - run[i - 1].ms) }
  }

  joined
}

// Whether the pen had come to rest when it was lifted, and hadn't only slowed down.
pub fn ends_at_rest(stroke: Stroke) -> Bool {
  marks = marks_of(stroke)
  arrival = copy until_rest(marks).last() else return true
  lift = marks[marks.size - 1]
  arrival.spot.distance_to(lift.spot) < fastest_creep * F64(arrival.ms_to(lift))
}

fn marks_of(stroke: Stroke) -> List<Mark> {
  var marks = List<Mark>(), ms = 0
  for sample in stroke.samples {
    ms += sample.gap_ms
    marks.push(Mark { spot: sample.spot, ms })
  }

  marks
}

// Cuts the marks halfway through each long stop, so that every rest is at the end of a run. The pen
// may have moved into place before it rested, or slipped afterward as it was lifted.
fn split_at_stops(marks: [Mark]) -> List<List<Mark>> {
  stays = stays_in(marks)
  var runs = List<List<Mark>>(), from = 0
  for i, stay in stays {
    is_stop = stays[max(i - 1, 0)..min(i + 2, stays.size)].any(
      beside => stay.ms >= max(least_stop_ratio * beside.ms, least_stop_ms)
    )
    if not is_stop { continue }
    cut = marks.partition_point(mark => mark.ms <= marks[stay.entry].ms + stay.ms / 2)
    runs.push(marks[from..cut])
    from = cut
  }

  runs.push(marks[from..])
  runs
}

// Leaves off the time that the pen lingered in its last patch. The marks may run backward in time.
fn until_rest(marks: [Mark]) -> List<Mark> {
  stays = stays_in(marks)
  last = stays.last() else return []
  approach = stays[max(stays.size - 3, 0)..stays.size - 1].max_by(stay => stay.speed)
    else return marks[..=last.entry]

  // A tiny loop can turn right round inside one patch, and make no headway without lingering.
  is_tiny = last_outside(marks, 2.0 * patch_width) is none
  if is_tiny and 2 * last.ms < 3 * approach.ms { return marks }

  // The pen had arrived when it was farthest ahead of one that came in at a third of its speed.
  entry = marks[last.entry]
  var arrival = last.entry, best_lead = 0.0
  for i in last.entry..marks.size {
    lead = entry.spot.distance_to(marks[i].spot) - approach.speed / 3.0 * F64(entry.ms_to(marks[i]))
    if lead > best_lead { (arrival, best_lead) = (i, lead) }
  }

  marks[..=arrival]
}

// The patches that the pen entered, in order. They're laid from the end, so the last holds all of a
// rest that's there.
fn stays_in(marks: [Mark]) -> List<Stay> {
  var stays = List<Stay>(), end = marks.size
  while last_outside(marks[..end], patch_width) is some(entry) {
    (from, to) = (marks[entry], marks[end - 1])
    ms = from.ms_to(to)
    stays.push(Stay {
      entry,
      ms,
      speed: max(from.spot.distance_to(to.spot), patch_width) / F64(max(ms, 1)),
    })

    end = entry + 1
  }

  stays.reversed()
}

fn Mark.ms_to(self, other: Mark) -> Int { (other.ms - @ms).abs() }

// The index of the last mark that won't fit with those after it in a patch of this width.
fn last_outside(marks: [Mark], width: F64) -> Int? {
  var low = bearings((try marks.last()).spot), high = low
  for i, mark in reverse marks {
    low = low.min(bearings(mark.spot))
    high = high.max(bearings(mark.spot))
    if (high - low).max_abs_component() > width { return i }
  }

  none
}

// How far a spot is across, down and along each diagonal. A patch is measured in all four ways,
// which makes it nearly round.
fn bearings(spot: Spot) -> Vec4<F64> {
  (x, y) = (F64(spot.x), F64(spot.y))
  vec4(x, y, (x + y) / F64(2.0).sqrt(), (x - y) / F64(2.0).sqrt())
}
