// Strokes that do something else before their loops, or after them.
import test_tabs
import vectors { vec2 }
import ./swing { sum_at }
import ./testing/fits { after_a_move, expect_centered_swings, fit_of }
import ./testing/gestures { expect_figure, open_plate }
import ./testing/hands {
  LoopMs, Loops, Moves, circle, draw, draw_between, draw_between_short, eight, middle,
}

test "circles that begin with a move out from their middle keep their speed and size" {
  fit = fit_of(draw(4.4, t => {
    if t < 0.8 { vec2(2500.0 * t, 0.0) } else { circle(2000.0, (t - 0.8) / 0.6) }
  }))

  expect fit.swings.size == 2
  for swing in fit.swings {
    expect swing.size().is_near(2000.0, 150.0) and swing.hertz.is_near(1.667, 0.033)
  }
}

test "no short, straight move into any loops or out of them changes their pendulums" (
  loops: Loops,
  loop_ms: LoopMs,
  moves: Moves,
) {
  set_time_limit(2m)
  seconds = F64(loop_ms) / 1000.0
  stroke = draw_between_short(moves, loops, seconds)
  expect_centered_swings(fit_of(stroke), loops.swings(seconds), leeway: after_a_move)
}

test "no straight move of any length and speed changes any loops' pendulums" (
  loops: Loops,
  loop_ms: LoopMs,
  moves: Moves,
) {
  set_time_limit(2m)
  seconds = F64(loop_ms) / 1000.0
  stroke = draw_between(moves, loops.count() * seconds, t => loops.at(t / seconds))
  expect_centered_swings(fit_of(stroke), loops.swings(seconds), leeway: after_a_move)
}

test "a hand that coasts to a stop keeps its circles, and the pendulums start from that stop" {
  (seconds, coast) = (each(0.6, 4.0), each(0.2, 0.4))
  stroke = draw(5.0 * seconds, t => {
    circle(2000.0, t / seconds - coast * ((t / seconds - 5.0) / coast).exp())
  })

  fit = fit_of(stroke)
  expect fit.swings.all(swing => swing.size().is_near(2000.0, 150.0))
  expect (fit.middle + sum_at(fit.swings, 0.0) - stroke.end().vector()).length() < 200.0
}

test "a hand that goes on to other loops is fitted to those" {
  fit = fit_of(draw(12.0, t => circle(1000.0, t) + vec2(700.0 * max(t - 7.0, 0.0), 0.0)))
  expect fit.middle.x > middle.x + 2000.0
}

test "small eights outlast a drag to the corner, or a long move into them" with test_tabs {
  corner = vec2(4200.0, 4200.0)
  stroke = each(
    draw(4.333, t => eight(1.5 * min(t, 3.333)) / 3.0 + corner * max(t - 3.333, 0.0)),
    draw(3.867, t => eight(1.5 * max(t - 1.2, 0.0)) / 3.0 - corner * max(1.0 - t / 1.2, 0.0)),
  )

  expect_figure(open_plate(stroke), [(1.5, 20.0), (3.0, 10.0)], "1 : 2")
}

test "loops within loops outlast a short, slow drag" with test_tabs {
  stroke = draw(10.0, t => {
    looped = min(t - 8.0, 0.0)
    circle(2500.0, 1.2 * looped + 0.625)
      + circle(2500.0, 1.8 * looped)
      + vec2(0.0, 500.0) * max(t - 8.0, 0.0)
  })

  expect_figure(open_plate(stroke), [(1.2, 50.0), (1.8, 50.0)], "2 : 3")
}

test "a slow swing isn't cut away as a move, beside one that's thirty times as fast" {
  fit = fit_of(draw(29.17, t => {
    vec2(0.0, circle(1500.0, 0.12 * t + 0.125).y + circle(1500.0, 3.6 * t + 0.625).y)
  }))

  expect fit.swings.map(swing => swing.hertz.to_fixed(2)) == ["0.12", "3.60"]
  expect fit.swings.all(swing => swing.size().is_near(1500.0, 150.0))
}
