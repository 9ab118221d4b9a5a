// Finds where the pen rested, so that a stroke can be read as if it hadn't.
//
// A pen that stays within 1% of one place is resting. But a moving pen is always crossing some
// patch of that size, and a slow one takes a while over it. So only the time that it lingers there
// is left out, and a stroke with no rest is read whole.
import vectors { Vec4, vec4 }
import ./spot { Coordinate, Spot }
import ./stroke { Mark, Sample, Stroke }

part proofs/rest

// That's 1% of the sheet each way, and a little more for rounding to the grid.
pub const patch_width = 203.0

// A rest in mid-stroke has to be told from the turn of a zigzag, which can take five times as long
// as the patch beside it, and from the short stops that are part of a rhythm.
const least_stop_ratio = 8
const least_stop_ms = 400

// A resting pen gets on by fewer of the grid's units than this in a millisecond.
const fastest_creep = 2.0

// The pen's time in one patch, from `entry`, which is the index of its last mark outside.
data Stay { entry: Int, ms: Int, speed: F64 }

// The marks from `from` up to, but not including, `to`.
data Run { from: Int, to: Int }

// Whether the runs are among this many marks, in order, and don't overlap.
spec fn are_in_order(runs: [Run], count: Int) -> Bool {
  (every run in runs { 0 <= run.from <= run.to <= count })
    and every i in 1..runs.size { runs[i - 1].to <= runs[i].from }
}

// Whether `kept` is what's left of `all` when some samples are left out. The others are in their
// order and at their spots. No wait has grown, and apart from the first, only a pause has shrunk.
spec fn is_left_of(kept: [Sample], all: [Sample]) -> Bool {
  decreases all.size

  last = kept.last() else return true
  other = all.last() else return false
  is_same = last.spot == other.spot
    and last.gap_ms <= other.gap_ms
    and (kept.size == 1 or last.gap_ms >= min(other.gap_ms, 120))
  earlier = all[..all.size - 1]
  is_left_of(kept, earlier) or (is_same and is_left_of(kept[..kept.size - 1], earlier))
}

pub fn without_rests(stroke: Stroke) -> Stroke {
  claim is_left_of(result.samples, stroke.samples)

  join(stroke, moving_runs(stroke.marks()))
}

// Leaves out the rests at either end, and keeps any stops between them.
pub fn without_end_rests(stroke: Stroke) -> Stroke {
  claim is_left_of(result.samples, stroke.samples)

  runs = moving_runs(stroke.marks())
  if runs.size < 2 { return join(stroke, runs) }
  join(stroke, [Run { from: runs[0].from, to: runs[runs.size - 1].to }])
}

fn join(stroke: Stroke, runs: [Run]) -> Stroke {
  proved require are_in_order(runs, stroke.samples.size)
  proved require every run in runs { run.to - run.from >= 2 }
  claim is_left_of(result.samples, stroke.samples)

  samples = stroke.samples
  first = runs.first() else return Stroke(stroke.end())
  var joined = Stroke(samples[first.from].spot)
  spec var read_to = first.from + 1
  for run in runs {
    // All that's joined so far came from the samples before this run.
    invariant is_left_of(joined.samples, samples[..read_to])

    proof stays_left_of(joined.samples, samples, read_to, run.from + 1)
    for i in run.from + 1..run.to {
      invariant is_left_of(joined.samples, samples[..i])

      joined.move_to(samples[i].spot, samples[i].gap_ms)
    }

    spec read_to = run.to
  }

  joined
}

// What's between the stops, without the rest at either end of each.
fn moving_runs(marks: [Mark]) -> List<Run> {
  claim are_in_order(result, marks.size) and every run in result { run.to - run.from >= 2 }

  var moving = List<Run>()
  runs = split_at_stops(marks)
  for at, run in runs {
    invariant are_in_order(moving, if at == 0 { 0 } else { runs[at - 1].to })

    to = run.from + count_until_rest(marks[run.from..run.to])
    from = to - count_until_rest(marks[run.from..to].reversed())
    if to - from > 1 { moving.push(Run { from, to }) }
  }

  moving
}

// How much time `without_rests` leaves out just before the lift.
pub fn seconds_left_at_end(stroke: Stroke) -> F64 {
  marks = stroke.marks()
  last_kept = (moving_runs(marks).last()?.to else marks.size) - 1
  F64(marks[last_kept].ms_to(marks[marks.size - 1])) / 1000.0
}

// Whether the pen had come to rest when it was lifted, and hadn't only slowed down.
pub fn ends_at_rest(stroke: Stroke) -> Bool {
  marks = stroke.marks()
  arrival = marks[..count_until_rest(marks)].last() else return true
  lift = marks[marks.size - 1]
  arrival.spot.distance_to(lift.spot) < fastest_creep * F64(arrival.ms_to(lift))
}

// Cuts the marks halfway through each long stop, so that every rest is at the end of a run. The pen
// may have moved into place before it rested, or slipped afterward as it was lifted.
fn split_at_stops(marks: [Mark]) -> List<Run> {
  claim are_in_order(result, marks.size)

  stays = stays_in(marks)
  var runs = List<Run>(), from = 0
  for i, stay in stays {
    is_stop = stays[max(i - 1, 0)..min(i + 2, stays.size)].any(
      beside => stay.ms >= max(least_stop_ratio * beside.ms, least_stop_ms)
    )
    if not is_stop { continue }
    cut = from
      + marks[from..].partition_point(mark => mark.ms <= marks[stay.entry].ms + stay.ms / 2)
    runs.push(Run { from, to: cut })
    from = cut
  }

  runs.push(Run { from, to: marks.size })
  runs
}

// Whether the marks are all within about 2% of the sheet of the last, both across and down.
spec fn are_in_one_place(marks: [Mark]) -> Bool {
  last = marks.last() else return true
  every mark in marks {
    (mark.spot.x - last.spot.x).abs() <= 203 and (mark.spot.y - last.spot.y).abs() <= 203
  }
}

// How many marks come before the pen lingered in its last patch. They may run backward in time.
fn count_until_rest(marks: [Mark]) -> Int {
  claim 0 <= result <= marks.size and are_in_one_place(marks[result..])

  stays = stays_in(marks)
  last = stays.last() else return 0
  approach = stays[max(stays.size - 3, 0)..stays.size - 1].max_by(stay => stay.speed)
    else return last.entry + 1

  // A tiny loop can turn right round inside one patch, and make no headway without lingering.
  is_tiny = last_outside(marks, 2.0 * patch_width) is none
  if is_tiny and 2 * last.ms < 3 * approach.ms { return marks.size }

  // The pen had arrived when it was farthest ahead of one that came in at a third of its speed.
  entry = marks[last.entry]
  var arrival = last.entry, best_lead = 0.0
  for i in last.entry..marks.size {
    lead = entry.spot.distance_to(marks[i].spot) - approach.speed / 3.0 * F64(entry.ms_to(marks[i]))
    if lead > best_lead { (arrival, best_lead) = (i, lead) }
  }

  arrival + 1
}

// The patches that the pen entered, in order. They're laid from the end, so the last holds all of a
// rest that's there.
fn stays_in(marks: [Mark]) -> List<Stay> {
  claim every stay in result { 0 <= stay.entry < marks.size }
  claim are_in_one_place(marks[(result.last()?.entry else -1) + 1..])

  var stays = List<Stay>(), end = marks.size
  while last_outside(marks[..end], patch_width) is some(entry) {
    invariant if stays.first() is some(first) {
      0 <= first.entry < marks.size and are_in_one_place(marks[first.entry + 1..])
    } else {
      end == marks.size
    }

    (from, to) = (marks[entry], marks[end - 1])
    ms = from.ms_to(to)
    stays.push(Stay {
      entry,
      ms,
      speed: max(from.spot.distance_to(to.spot), patch_width) / F64(max(ms, 1)),
    })

    end = entry + 1
  }

  stays.reversed()
}

// The index of the last mark that won't fit with those after it in a patch of this width.
fn last_outside(marks: [Mark], width: F64) -> Int? {
  claim if result is some(index) { 0 <= index < marks.size }
  claim if width == patch_width { are_in_one_place(marks[(result else -1) + 1..]) }

  last = (try marks.last()).spot
  var low = bearings(last), high = low
  for i, mark in reverse marks {
    invariant is_bounded(low) and is_bounded(high) and is_between(last, low, high)

    low = low.min(bearings(mark.spot))
    high = high.max(bearings(mark.spot))
    if (high - low).max_abs_component() > width { return i }
    proof are_close(mark.spot, last, low, high)
  }

  none
}

// How far a spot is across, down and along each diagonal. A patch is measured in all four ways,
// which makes it nearly round.
fn bearings(spot: Spot) -> Vec4<F64> {
  claim is_bounded(result) and is_between(spot, result, result)

  (x, y) = (F64(spot.x), F64(spot.y))
  vec4(x, y, (x + y) / F64(2.0).sqrt(), (x - y) / F64(2.0).sqrt())
}
