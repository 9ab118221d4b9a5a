// Strokes that do something else before their loops, or after them.
import vectors { vec2 }
import ./fit { Fit, judge }
import ./hands { circle, draw }
import ./stroke { Stroke }

fn fit_of(stroke: Stroke) -> Fit {
  :fitted(fit) = judge(stroke) else panic("the stroke was refused")
  fit
}

test "circles that begin with a move out from their middle keep their speed and size" {
  fit = fit_of(draw(4.4, t => {
    if t < 0.8 { vec2(2500.0 * t, 0.0) } else { circle(2000.0, (t - 0.8) / 0.6) }
  }))

  expect fit.swings.size == 2
  for swing in fit.swings {
    expect swing.size().is_near(2000.0, 150.0) and swing.hertz.is_near(1.667, 0.033)
  }
}
