// Pendulums that are set by hand. Whatever hasn't been set stays as it was fitted.
import ./rhythm { Speed, Tuning }
import ./spot { sheet_size }
import ./swing { Manner, Swing, hundredths_in }
import ./verdict { Fit }

pub const least_hundredths = 10
pub const most_hundredths = 800
pub const most_percent = 100
pub const most_degrees = 359

// A speed, in hundredths of a hertz.
pub type Hundredths = Int where least_hundredths <= it <= most_hundredths

// A size from end to end, as a share of the paper's width.
pub type Percent = Int where 1 <= it <= most_percent

// How far through its swing a pendulum is at the lift.
pub type Degrees = Int where 0 <= it <= most_degrees

// How far a bob gets from its resting place, for each percent of its size.
const reach_per_percent = F64(sheet_size) / 200.0

pub type Change = speed(Hundredths) | size(Percent) | timing(Degrees) | manner(Manner)

// A speed that's kept from a rhythm is finer than one that can be chosen, and may be out of range.
pub type SetSpeed = chosen(Hundredths) | tidied(Speed)

// `origin` is the index of the fitted swing that it began as, or none if it was added.
pub data Pendulum {
  origin: Int?,
  speed: SetSpeed? = none,
  size: Percent? = none,
  timing: Degrees? = none,
  manner: Manner? = none,
}

// What the page shows of a pendulum, in the units above. A fitted number may be out of range.
pub data Reading { speed: Int, size: Int, timing: Int, manner: Manner }

pub type Adjustment = change(index: Int, change: Change) | add | remove(index: Int)

pub fn as_fitted(fit: Fit) -> List<Pendulum> {
  claim is_possible(result, fit)

  List.filled_by(fit.swings.size, i => Pendulum { origin: i })
}

// A plate's pendulums are the fitted ones, until it has a setup of its own.
pub fn pendulums_of(setup: List<Pendulum>?, fit: Fit) -> List<Pendulum> {
  claim if setup is some(own) { result == own } else { result == as_fitted(fit) }

  setup else as_fitted(fit)
}

pub fn is_possible(pendulums: [Pendulum], fit: Fit) -> Bool {
  claim if result {
    2 <= pendulums.size <= 3 and every pendulum in pendulums { pendulum.suits(fit.swings.size) }
  }

  is_possible_among(pendulums, fit.swings.size)
}

// Whether these can be reached from this many fitted swings, by setting, adding and removing. So
// there are two or three, the fitted ones come first and in their own order, and an added one has
// everything set.
pub fn is_possible_among(pendulums: [Pendulum], count: Int) -> Bool {
  match pendulums {
    [a, b] => a.suits(count) and b.suits(count) and b.may_follow(a)
    [a, b, c] =>
      a.suits(count) and b.suits(count) and c.suits(count) and b.may_follow(a) and c.may_follow(b)
    else => false
  }
}

// Whether it began as one of this many fitted swings, or needs none.
pub fn Pendulum.suits(self, count: Int) -> Bool {
  if @origin is some(index) { return 0 <= index < count }
  @speed is not none and @size is not none and @timing is not none and @manner is not none
}

fn Pendulum.may_follow(self, earlier: Pendulum) -> Bool {
  index = @origin else return true
  earlier.origin is some(earlier_index) and earlier_index < index
}

// The same pendulums, with the speeds that a rhythm gives them for their own.
pub fn tidied(pendulums: [Pendulum], tuning: Tuning?) -> List<Pendulum> {
  require if tuning is some(tidy) { tidy.speeds.size == pendulums.size }
  claim never panics
  claim result.size == pendulums.size

  speeds = tuning?.speeds else return pendulums
  List.filled_by(pendulums.size, i => Pendulum {
    ..pendulums[i],
    speed: SetSpeed.tidied(speeds[i]),
  })
}

// A rhythm changes no reading but the speeds.
proof fn tidying_keeps_the_rest(pendulums: [Pendulum], fit: Fit, tuning: Tuning) {
  require is_possible(pendulums, fit), tuning.speeds.size == pendulums.size
  claim if tidied(pendulums, tuning) returns after {
    is_possible(after, fit) and after.size == pendulums.size and every i, speed in tuning.speeds {
      readings_of(after, fit)[i]
        == Reading { ..readings_of(pendulums, fit)[i], speed: hundredths_in(F64(speed) / 1000.0) }
    }
  }
}

// The pendulum that's added to two which read like this.
fn third(first: Reading, second: Reading) -> Pendulum {
  twice = 2 * max(first.speed, second.speed)
  speed = SetSpeed.chosen(twice.clamp(least_hundredths, most_hundredths))
  Pendulum { origin: none, speed, size: 15, timing: 0, manner: Manner.anticlockwise }
}

fn Pendulum.changed(self, change: Change) -> Pendulum {
  match change {
    :speed(speed) => Pendulum { ..self, speed: SetSpeed.chosen(speed) }
    :size(size) => Pendulum { ..self, size }
    :timing(timing) => Pendulum { ..self, timing }
    :manner(manner) => Pendulum { ..self, manner }
  }
}

// An added pendulum has everything set, so it makes no difference what that begins as.
fn Pendulum.drawn(self, fit: Fit) -> Swing {
  if @origin is some(index) { fit.swings[index] } else { Swing.plain(:anticlockwise, 1.0) }
}

fn Pendulum.hertz(self, fit: Fit) -> F64 {
  match @speed {
    some(:chosen(speed)) => F64(speed) / 100.0
    some(:tidied(speed)) => F64(speed) / 1000.0
    none => @drawn(fit).hertz
  }
}

// The speed that rhythms are looked for near.
fn Pendulum.thousandths(self, fit: Fit) -> Speed {
  match @speed {
    some(:chosen(speed)) => 10 * speed
    some(:tidied(speed)) => speed
    none => @drawn(fit).speed()
  }
}

fn Pendulum.reading(self, fit: Fit) -> Reading {
  drawn = @drawn(fit)
  Reading {
    speed: if @speed is some(:chosen(speed)) { speed } else { hundredths_in(@hertz(fit)) },
    size: if @size is some(size) { size } else { percent_of(drawn) },
    timing: if @timing is some(timing) { timing } else { degrees_of(drawn) },
    manner: @manner else drawn.manner(),
  }
}

fn percent_of(swing: Swing) -> Int { (swing.size() / reach_per_percent).round().to_int_clamped() }

fn degrees_of(swing: Swing) -> Int { (swing.timing() * 360.0).round().to_int_clamped() % 360 }

pub fn Pendulum.swing(self, fit: Fit) -> Swing {
  drawn = Swing { ..@drawn(fit), hertz: @hertz(fit) }
  if @size is none and @timing is none and @manner is none { return drawn }

  // A swing that has no size has no shape to keep.
  shape = if @manner is none and percent_of(drawn) > 0 {
    drawn.wound_on(-drawn.timing() / drawn.hertz).scaled(1.0 / drawn.size())
  } else {
    Swing.plain(@manner else drawn.manner(), drawn.hertz)
  }

  turns = @timing.map(timing => F64(timing) / 360.0) else drawn.timing()
  reach = @size.map(size => F64(size) * reach_per_percent) else drawn.size()
  shape.wound_on(turns / drawn.hertz).scaled(reach)
}

pub fn readings_of(pendulums: [Pendulum], fit: Fit) -> List<Reading> {
  require is_possible(pendulums, fit)
  claim never panics

  pendulums.map(pendulum => pendulum.reading(fit))
}

pub fn speeds_of(pendulums: [Pendulum], fit: Fit) -> List<Speed> {
  require is_possible(pendulums, fit)
  claim never panics

  pendulums.map(pendulum => pendulum.thousandths(fit))
}

pub fn shown_speeds_of(pendulums: [Pendulum], fit: Fit) -> List<Int> {
  require is_possible(pendulums, fit)
  claim never panics

  readings_of(pendulums, fit).map(reading => reading.speed)
}

// Gives none if there's no such pendulum, or if that wouldn't leave two or three.
pub fn adjusted(before: [Pendulum], fit: Fit, adjustment: Adjustment) -> List<Pendulum>? {
  proved require is_possible(before, fit)
  claim (result is not none) == can_take(before.size, adjustment)
  claim if result is some(after) {
    is_possible(after, fit)
      and readings_of(after, fit) == readings_after(readings_of(before, fit), adjustment)
  }

  claim if result is some(after) and adjustment.keeps_rhythm() {
    speeds_of(after, fit) == speeds_of(before, fit)
      and shown_speeds_of(after, fit) == shown_speeds_of(before, fit)
  }

  var pendulums: List<Pendulum> = before
  match adjustment {
    :change(index, change) if 0 <= index < before.size =>
      pendulums[index] = before[index].changed(change)
    :add if before.size == 2 =>
      pendulums.push(third(before[0].reading(fit), before[1].reading(fit)))
    :remove(index) if 0 <= index < before.size and before.size == 3 => pendulums.remove(index)
    else => return none
  }

  prove is_possible(pendulums, fit)
  pendulums
}

// What keeps the rhythm does the same to the readings under that rhythm.
pub proof fn adjusts_when_tidied(
  before: [Pendulum],
  fit: Fit,
  adjustment: Adjustment,
  tuning: Tuning,
) {
  require is_possible(before, fit), tuning.speeds.size == before.size, adjustment.keeps_rhythm()
  claim if adjusted(before, fit, adjustment) returns outcome and outcome is some(after) {
    readings_of(tidied(after, tuning), fit)
      == readings_after(readings_of(tidied(before, tuning), fit), adjustment)
  }

  tidying_keeps_the_rest(before, fit, tuning)
  if adjusted(before, fit, adjustment) returns outcome and outcome is some(after) {
    tidying_keeps_the_rest(after, fit, tuning)
  }
}

pub fn Adjustment.keeps_rhythm(self) -> Bool {
  self is :change(_, :size(_) | :timing(_) | :manner(_))
}

pub spec fn can_take(count: Int, adjustment: Adjustment) -> Bool {
  match adjustment {
    :change(index, _) => 0 <= index < count
    :add => count == 2
    :remove(index) => count == 3 and 0 <= index < count
  }
}

// A pendulum reads just what was set, and no other reading changes or moves.
pub spec fn readings_after(before: [Reading], adjustment: Adjustment) -> [Reading] {
  if not can_take(before.size, adjustment) { return before }
  match adjustment {
    :change(i, :speed(speed)) => before.with_item_at(i, Reading { ..before[i], speed })
    :change(i, :size(size)) => before.with_item_at(i, Reading { ..before[i], size })
    :change(i, :timing(timing)) => before.with_item_at(i, Reading { ..before[i], timing })
    :change(i, :manner(manner)) => before.with_item_at(i, Reading { ..before[i], manner })
    :add => {
      speed = max(10, min(2 * max(before[0].speed, before[1].speed), 800))
      before + [Reading { speed, size: 15, timing: 0, manner: :anticlockwise }]
    }
    :remove(i) => before.without(i)
  }
}
