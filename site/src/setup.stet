// Pendulums that are set by hand. Whatever hasn't been set stays as it was fitted.
import ./fit { Fit }
import ./rhythm { Speed, Tuning }
import ./spot { sheet_size }
import ./swing { Manner, Swing, hundredths_in }

// A speed, in hundredths of a hertz.
pub type Hundredths = Int where 10 <= it <= 800

// A size from end to end, as a share of the paper's width.
pub type Percent = Int where 1 <= it <= 100

// How far through its swing a pendulum is at the lift.
pub type Degrees = Int where 0 <= it <= 359

// How far a bob gets from its resting place, for each percent of its size.
const reach_per_percent = F64(sheet_size) / 200.0

pub type Change = speed(Hundredths) | size(Percent) | timing(Degrees) | manner(Manner)

// A speed that's kept from a rhythm is finer than one that can be chosen, and may be out of range.
pub type SetSpeed = chosen(Hundredths) | tidied(Speed)

// `origin` is the index of the fitted swing that it began as, or none if it was added.
pub data Pendulum {
  origin: Int?,
  speed: SetSpeed? = none,
  size: Percent? = none,
  timing: Degrees? = none,
  manner: Manner? = none,
}

// What the page shows of a pendulum, in the units above. A fitted number may be out of range.
pub data Reading { speed: Int, size: Int, timing: Int, manner: Manner }

pub fn as_fitted(fit: Fit) -> List<Pendulum> {
  List.filled_by(fit.swings.size, i => Pendulum { origin: i })
}

// Whether these can be reached by setting, adding and removing. So there are two or three, the
// fitted ones come first and in their own order, and an added one has everything set.
pub fn is_possible(pendulums: [Pendulum], fit: Fit) -> Bool {
  match pendulums {
    [a, b] => a.suits(fit) and b.suits(fit) and b.may_follow(a)
    [a, b, c] => a.suits(fit) and b.suits(fit) and c.suits(fit) and b.may_follow(a) and c.may_follow(b)
    else => false
  }
}

fn Pendulum.suits(self, fit: Fit) -> Bool {
  if @origin is some(index) { return 0 <= index < fit.swings.size }
  @speed is not none and @size is not none and @timing is not none and @manner is not none
}

fn Pendulum.may_follow(self, earlier: Pendulum) -> Bool {
  index = @origin else return true
  earlier.origin is some(earlier_index) and earlier_index < index
}

// The same pendulums, with the speeds that a rhythm gives them for their own.
pub fn tidied(pendulums: [Pendulum], tuning: Tuning?) -> List<Pendulum> {
  speeds = tuning?.speeds else return pendulums
  List.filled_by(pendulums.size, i => Pendulum { ..pendulums[i], speed: SetSpeed.tidied(speeds[i]) })
}

// The pendulum that's added to two which read like this.
pub fn third(first: Reading, second: Reading) -> Pendulum {
  speed = SetSpeed.chosen((2 * max(first.speed, second.speed)).clamp(10, 800))
  Pendulum { origin: none, speed, size: 15, timing: 0, manner: Manner.anticlockwise }
}

pub fn Pendulum.changed(self, change: Change) -> Pendulum {
  match change {
    :speed(speed) => Pendulum { ..self, speed: SetSpeed.chosen(speed) }
    :size(size) => Pendulum { ..self, size }
    :timing(timing) => Pendulum { ..self, timing }
    :manner(manner) => Pendulum { ..self, manner }
  }
}

// An added pendulum has everything set, so it makes no difference what that begins as.
fn Pendulum.drawn(self, fit: Fit) -> Swing {
  if @origin is some(index) { fit.swings[index] } else { Swing.plain(:anticlockwise, 1.0) }
}

fn Pendulum.hertz(self, fit: Fit) -> F64 {
  match @speed {
    some(:chosen(speed)) => F64(speed) / 100.0
    some(:tidied(speed)) => F64(speed) / 1000.0
    none => @drawn(fit).hertz
  }
}

// The speed that rhythms are looked for near.
pub fn Pendulum.thousandths(self, fit: Fit) -> Speed {
  match @speed {
    some(:chosen(speed)) => 10 * speed
    some(:tidied(speed)) => speed
    none => @drawn(fit).speed()
  }
}

pub fn Pendulum.reading(self, fit: Fit) -> Reading {
  drawn = @drawn(fit)
  Reading {
    speed: if @speed is some(:chosen(speed)) { speed } else { hundredths_in(@hertz(fit)) },
    size: if @size is some(size) { size } else { percent_of(drawn) },
    timing: if @timing is some(timing) { timing } else { degrees_of(drawn) },
    manner: @manner else drawn.manner(),
  }
}

fn percent_of(swing: Swing) -> Int { (swing.size() / reach_per_percent).round().to_int_clamped() }

fn degrees_of(swing: Swing) -> Int { (swing.timing() * 360.0).round().to_int_clamped() % 360 }

pub fn Pendulum.swing(self, fit: Fit) -> Swing {
  drawn = Swing { ..@drawn(fit), hertz: @hertz(fit) }
  if @size is none and @timing is none and @manner is none { return drawn }

  // A swing that has no size has no shape to keep.
  shape = if @manner is none and percent_of(drawn) > 0 {
    drawn.wound_on(-drawn.timing() / drawn.hertz).scaled(1.0 / drawn.size())
  } else {
    Swing.plain(@manner else drawn.manner(), drawn.hertz)
  }

  turns = @timing.map(timing => F64(timing) / 360.0) else drawn.timing()
  reach = @size.map(size => F64(size) * reach_per_percent) else drawn.size()
  shape.wound_on(turns / drawn.hertz).scaled(reach)
}
