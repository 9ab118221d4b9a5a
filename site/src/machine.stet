// The harmonograph. Its pen starts where the hand stopped, and is handed over to the pendulums'
// figure. `progress` runs from 0 at the lift to 1 when the drawing is finished.
import ./figure { Figure, size_at }
import ./handover { Handover }
import ./setup { Pendulum }
import ./sliders { Settings }
import ./spot { Spot, Vector }
import ./stroke { Stroke }
import ./swing { Swing }
import ./verdict { Fit }

pub type Machine {
  // Where the hand stopped.
  pub readonly lift: Spot,
  pub readonly figure: Figure,
  handover: Handover,
}

pub fn Machine.new(
  stroke: Stroke,
  fit: Fit,
  settings: Settings,
  setup: List<Pendulum>? = none,
) -> Machine {
  proved require if settings.tuning is some(tuning) {
    tuning.speeds.size == (setup?.size else fit.swings.size)
  }

  claim result.lift == stroke.end()
  claim if settings.tuning is some(tuning) {
    result.figure.keeps(tuning)
  } else {
    setup is not none or identical(result.figure.swings, fit.swings)
  }

  figure = Figure(fit, settings, setup)
  handover = Handover(stroke, fit, figure, setup is not none)
  Machine { lift: stroke.end(), figure, handover }
}

// The whole line. Every spot is placed by how far the pendulums have moved since the lift, so no
// error in the fit can leave a gap between the hand's line and theirs.
pub fn Machine.line(self) -> List<Spot> {
  claim result.size >= 2 and result[0] == @lift

  moments = @figure.moments(@figure.settings.length)
  reaches = moments.map(progress => Spot.nearest(@reach_at(progress)))
  reaches.map(reach => @lift.moved(reaches[0], reach))
}

// Where the pen is, from the middle of the figure.
fn Machine.reach_at(self, progress: F64) -> Vector { @handover.reach_at(@figure, progress) }

// One link in the chain from the middle of the figure to the pen. Its tip goes round `orbit`, which
// is measured from its pivot.
pub data Arm { pivot: Vector, tip: Vector, orbit: Swing }

// Each pendulum's arm hangs from the tip of the one before, and the last tip is the pen.
pub fn Machine.arms_at(self, progress: F64) -> List<Arm> {
  twist = @figure.twist_at(progress)
  slack = @handover.slack_at(@figure, progress, @figure.place_at(progress))
  var pivot = @lift.vector() - @reach_at(0.0) + slack
  var arms = List<Arm>()
  for index, swing in @figure.swings {
    tip = pivot + @figure.bob_at(index, progress).rotate(twist)
    arms.push(Arm { pivot, tip, orbit: swing.rotated(twist).scaled(size_at(progress)) })
    pivot = tip
  }

  arms
}
