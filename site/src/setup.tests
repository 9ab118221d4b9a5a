import math { tau }
import vectors { vec2 }
import ./spot { Vector, zero }
import ./swing { Swing }
import ./testing/hands { circle, middle }
import ./verdict { Fit }

// A slanted ellipse that's 40% long and a quarter as wide, and a pendulum that has no size.
fn ellipse_and_nothing() -> Fit {
  ellipse = Swing { hertz: 0.087, start: vec2(1600.0, 1200.0), quarter: vec2(-300.0, 400.0) }
  nothing = Swing { hertz: 1.2, start: zero, quarter: zero }
  Fit { swings: [ellipse.wound_on(0.1 / 0.087), nothing], middle }
}

fn after(index: Int, changes: [Change]) -> Pendulum {
  var pendulum = as_fitted(ellipse_and_nothing())[index]
  for change in changes { pendulum = pendulum.changed(change) }
  pendulum
}

// Checks where the bob is at several points of its first few swings.
fn expect_path(pendulum: Pendulum, hertz: F64, path: fn(F64) -> Vector) {
  swing = pendulum.swing(ellipse_and_nothing())
  for turns in [0.0, 0.1, 0.25, 0.6, 3.3] {
    expect (swing.at(turns / hertz) - path(turns)).length() < 1e-6
  }
}

fn on_ellipse(turns: F64) -> Vector {
  vec2(1600.0, 1200.0) * circle(1.0, turns).x + vec2(-300.0, 400.0) * circle(1.0, turns).y
}

// The ellipse is at its far right this many turns before its long end, which is about 11°.
fn far_right_lead() -> F64 { F64(300.0).atan2(1600.0) / tau }

test "a pendulum that isn't set swings and reads as it was fitted, even out of range" {
  fit = ellipse_and_nothing()
  expect as_fitted(fit).map(pendulum => pendulum.swing(fit)) == fit.swings
  expect as_fitted(fit).map(pendulum => pendulum.reading(fit)) == [
    Reading { speed: 9, size: 40, timing: 47, manner: :clockwise },
    Reading { speed: 120, size: 0, timing: 180, manner: :side_to_side },
  ]
}

test "a pendulum swings just as it's set, in whatever order that's done" (
  speed: Hundredths,
  size: Percent,
  timing: Degrees,
  manner: Manner,
) {
  var changes: List<Change> = [:speed(speed), :size(size), :timing(timing), :manner(manner)]
  changes.swap(0, each(0..4))
  expect_path(after(each(0, 1), changes), F64(speed) / 100.0, turns => {
    Vector { x, y } = circle(50.0 * F64(size), turns + F64(timing) / 360.0)
    match manner {
      :clockwise => vec2(x, y)
      :anticlockwise => vec2(x, -y)
      :side_to_side => vec2(x, 0.0)
      :up_and_down => vec2(0.0, -x)
    }
  })
}

test "an ellipse keeps its shape and slant, whichever number is set" {
  expect_path(after(0, [:speed(250)]), 2.5, turns => on_ellipse(turns + 0.1))
  expect_path(after(0, [:size(10)]), 0.087, turns => on_ellipse(turns + 0.1) / 4.0)
  expect_path(after(0, [:timing(270)]), 0.087, turns => on_ellipse(turns + 0.75 - far_right_lead()))
}

test "choosing the manner that it already reads makes it a true circle" {
  expect_path(
    after(0, [:manner(:clockwise)]),
    0.087,
    turns => circle(2000.0, turns + 0.1 + far_right_lead()),
  )
}

test "a pendulum with no size grows in the manner that it reads" {
  expect_path(after(1, [:timing(90), :manner(:clockwise)]), 1.2, _ => zero)
  expect_path(after(1, [:size(20)]), 1.2, turns => vec2(circle(1000.0, turns + 0.5).x, 0.0))
}

// From just too round to read as a line, up to a circle.
type Roundness = Int where 21 <= it <= 100
data Ellipse { size: Percent, roundness: Roundness, slant: Degrees, is_clockwise: Bool }

fn Ellipse.swing(self) -> Swing {
  long = circle(50.0 * F64(@size), F64(@slant) / 360.0)
  short = vec2(-long.y, long.x) * F64(@roundness) / 100.0
  Swing { hertz: 1.0, start: long, quarter: if @is_clockwise { short } else { -short } }
}

test "any round pendulum was at its far right as long ago as it reads, whatever has been set" (
  ellipse: Ellipse,
  lift: Degrees,
  changes: List<Change>,
) {
  swing = ellipse.swing().wound_on(F64(lift) / 360.0)
  fit = Fit { swings: [swing, swing], middle }
  var pendulums = as_fitted(fit)
  for change in [Change.speed(100)] + changes {
    pendulums = adjusted(pendulums, fit, :change(0, change)) else panic("there's no pendulum")
    reading = readings_of(pendulums, fit)[0]
    if reading.manner is :side_to_side | :up_and_down { continue }
    swinging = pendulums[0].swing(fit)
    across = List.filled_by(360, ago => swinging.at(-F64(ago) / 360.0 / swinging.hertz).x)
    far_right = across.find(across.max() else 0.0) else panic("it has no far right")
    expect (far_right - reading.timing + 1).floor_mod(360) <= 2
  }
}
