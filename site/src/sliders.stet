// How the machine is set: its three sliders, and its rhythm.
import ./rhythm { Tuning }

pub const least_length = 40
pub const most_length = 300
pub const most_drift = 200
pub const most_twist = 180

// How many beats the pendulums swing for.
pub type Length = Int where least_length <= it <= most_length

// How far the figure creeps out of step by the end. At 100 it has come round to its first shape.
pub type Drift = Int where 0 <= it <= most_drift

// How many degrees the figure turns clockwise by the end.
pub type Twist = Int where -most_twist <= it <= most_twist

// With no tuning, the pendulums keep the speeds that were drawn or set.
pub data Settings {
  tuning: Tuning? = none,
  length: Length = 130,
  drift: Drift = 80,
  twist: Twist = 20,
}
