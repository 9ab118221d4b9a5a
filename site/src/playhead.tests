import ./plate { Plate }
import ./sliders { Settings }
import ./testing/hands { circle, draw }

test "the pendulums follow the hand, at its speed at first and at four beats a second later" {
  // At two beats a second, 100 beats take 50 seconds.
  stroke = draw(4.0, t => circle(2000.0, 2.0 * t))
  var plate = Plate(stroke)
  plate.set(Settings { ..plate.settings, length: 100 })
  machine = plate.machine()
  expect Playhead.tracing(1.0).after(0.5, stroke, machine) == :tracing(1.5)
  expect Playhead.tracing(3.9).after(0.5, stroke, machine) == :swinging(0.0)
  expect Playhead.swinging(0.0).after(0.5, stroke, machine).progress().is_near(0.01, 1e-4)
  expect Playhead.swinging(0.5).after(0.5, stroke, machine).progress().is_near(0.52, 1e-4)
  expect Playhead.swinging(0.99).after(0.5, stroke, machine) == finished
  expect Playhead.swinging(0.0).after(0.01, stroke, none) == finished
}
