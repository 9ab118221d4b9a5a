// A moment in the making of a plate.
import ./machine { Machine }
import ./stroke { Stroke }

// The pendulums start at the hand's own speed, and hurry up to this many beats a second.
const hurried_pace = 4.0

// First the hand traces its stroke, and then the pendulums' progress runs from 0 to 1.
pub type Playhead = tracing(seconds: F64) | swinging(progress: F64)

pub const finished = Playhead.swinging(1.0)

pub fn Playhead.progress(self) -> F64 {
  if self is :swinging(progress) { progress } else { 0.0 }
}

// A stroke that was refused has no machine, and is finished when the hand is.
pub fn Playhead.after(self, seconds: F64, stroke: Stroke, machine: Machine?) -> Playhead {
  if self is :tracing(traced) {
    return if traced + seconds < stroke.seconds() {
      :tracing(traced + seconds)
    } else {
      :swinging(0.0)
    }
  }

  swinging = machine?.figure else return finished
  hurry = 1.0 + max(hurried_pace / swinging.pace - 1.0, 0.0) * ease(@progress() / 0.15)
  :swinging(min(@progress() + hurry * seconds / swinging.seconds(), 1.0))
}

// Rises gently from 0 to 1 as `share` does, and stays there.
pub fn ease(share: F64) -> F64 {
  part = share.clamp(0.0, 1.0)
  part * part * (3.0 - 2.0 * part)
}
