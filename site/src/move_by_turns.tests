import ./example { Example }
import ./testing/hands { carry_on, circle, draw, draw_shakily, eight, middle }

test "loops that have no move at either end aren't cut, whether they're steady or shaky" {
  stroke = each(
    each(Example.all).stroke(),
    draw(3.0, eight),
    draw(3.0, t => vec2(circle(2000.0, t).x, 0.0)),
    draw_shakily(each(0..10), 5.0, t => circle(2500.0, 1.3 * t)),
  )

  expect cut_by_turns(stroke).cut is none
}

test "a zigzag is cut where a move left it, even along its own line or from a tiny one" {
  (radius, heading) = (each(250.0, 2000.0), each(0.0, 0.25, 0.5))
  stroke = draw(6.0, t => {
    vec2(circle(radius, min(t, 4.0)).x, 0.0) + circle(3000.0, heading) * max(t - 4.0, 0.0)
  })

  ByTurns { cut, is_exact } = cut_by_turns(stroke)
  start = -without_end_rests(stroke).seconds()
  expect is_exact and cut is some(it) and it.from == start and it.to.is_near(-2.0, 0.1)
}

test "a shaky hand's long move is cut, though it's a little bowed" {
  var stroke = draw_shakily(each(0..10), 4.0, t => circle(2500.0, 1.3 * t))
  from = stroke.end().vector() - middle
  carry_on(edit stroke, draw(1.0, t => from + vec2(14_000.0 * t, 2000.0 * t * (1.0 - t))))
  expect cut_by_turns(stroke).cut is some(it) and it.to < -0.2
}
