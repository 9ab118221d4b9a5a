import ./plate { Plate }
import ./rhythm
import ./stroke { Stroke }
import ./testing/fits { fit_of }
import ./testing/hands { circle, draw, middle, quick_circles }

const exact = Settings { drift: 0, twist: 0, length: 100 }

fn figure_for(stroke: Stroke, settings: Settings) -> Figure {
  Figure(fit_of(stroke), settings, none)
}

test "drift puts the fastest pendulum ahead, and no other" {
  plain = figure_for(quick_circles(), exact)
  drifting = figure_for(quick_circles(), Settings { ..exact, drift: 50 })
  expect drifting.bob_at(0, 1.0) == plain.bob_at(0, 1.0)
  expect (drifting.bob_at(1, 0.997) + plain.bob_at(1, 0.997)).length() < 5.0
  expect plain.bob_at(1, 0.997).length() > 100.0
}

// Which pendulums end up elsewhere with drift than without it.
fn drifters(hertz: [F64]) -> List<Bool> {
  swing = fit_of(quick_circles()).swings[0]
  fit = Fit { swings: hertz.map(speed => Swing { ..swing, hertz: speed }), middle }
  plain = Figure(fit, exact, none)
  drifting = Figure(fit, Settings { ..exact, drift: 50 }, none)
  List.filled_by(hertz.size, i => drifting.bob_at(i, 0.9) != plain.bob_at(i, 0.9))
}

test "drift hurries the fastest wherever it hangs, and the later of two that read the same" {
  expect drifters([1.5, 1.0]) == [true, false]
  expect drifters([1.0, 3.0, 2.0]) == [false, true, false]
  expect drifters([2.0, 2.0, 1.0]) == [false, true, false]
  expect drifters([1.004, 1.0]) == [false, true]
}

test "a full drift brings a tidy figure round to its first shape" {
  stroke = draw(5.0, t => circle(1500.0, 1.0 * t) + circle(1000.0, -1.5 * t))
  tuning = Plate(stroke).offers[0]
  plain = figure_for(stroke, Settings { ..exact, tuning })
  drifting = figure_for(stroke, Settings { ..exact, tuning, drift: 100 })

  // In 2 : 3, that's half a swing of the faster pendulum.
  expect (drifting.bob_at(1, 1.0) + plain.bob_at(1, 1.0)).length() < 0.01
}

test "a full drift brings a tidy figure round if the faster pendulum hangs first" {
  stroke = draw(5.0, t => circle(1500.0, 1.0 * t) + circle(1000.0, -1.5 * t))
  fit = Fit { swings: fit_of(stroke).swings.reversed(), middle }
  tuning = rhythm.offers([1500, 1000], [150, 100])[0]
  expect tuning.rhythm.text() == "3 : 2"
  plain = Figure(fit, Settings { ..exact, tuning }, none)
  drifting = Figure(fit, Settings { ..exact, tuning, drift: 100 }, none)
  expect (drifting.bob_at(0, 1.0) + plain.bob_at(0, 1.0)).length() < 0.01
}
