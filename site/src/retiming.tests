import test_tabs { wait }
import ./fit { judge }
import ./spot { Spot }
import ./testing/fits { fit_of }
import ./testing/gestures { expect_figure, open_page, open_plate, point_at }
import ./testing/hands {
  Loops, Pattern, carry_on, circle, draw, draw_aimlessly, draw_loops, draw_shakily, eight, middle,
  uneven_line, wide_circles,
}

test "a retimed stroke goes the same way in four seconds" {
  stroke = uneven_line()
  redrawn = retimed(stroke, 0.1)
  expect redrawn.seconds() == 4.0 and redrawn.end() == stroke.end()
  places = Track.at_times(redrawn, [-4.0, -3.0, -1.0]).places
  expect places.map(place => Spot.nearest(place).x) == [330, 405, 555]
}

test "steady loops of fifteen seconds or more are too slow" {
  set_time_limit(2m)
  loops = Loops {
    pattern: each(Pattern.circles, :eights, :zigzag),
    width: each(10, 70),
    more: 0,
    start: 10,
  }

  expect judge(draw_loops(loops, each(15.0, 60.0), 15)) == :refused(:too_slow)
}

test "a shaky hand's slow circles are fitted near their true speed and size" {
  set_time_limit(2m)
  fit = fit_of(draw_shakily(each(0..10), 20.0, t => circle(3500.0, t / 4.0)))
  expect fit.beat().is_near(0.25, 0.01) and fit.swings[0].size().is_near(3500.0, 300.0)
}

test "slow circles are fitted after an aimless start" {
  var stroke = draw_aimlessly(each(0..5), 6.0, 1.0)
  carry_on(edit stroke, draw(24.0, t => circle(3500.0, t / 6.0)))
  expect fit_of(stroke).beat().is_near(1.0 / 6.0, 0.003)
}

test "a slow, aimless scribble is refused, however much of it is read" {
  set_time_limit(2m)
  (seconds, hertz) = each((12.0, 0.2), (20.0, 0.2), (40.0, 0.12), (40.0, 0.2))
  expect judge(draw_aimlessly(each(0..25), seconds, hertz)) is :refused(_)
}

test "slow circles are fitted at their own speed and size" with test_tabs {
  (count, seconds) = each((5.0, 4.0), (3.0, 10.0))
  pendulum = (1.0 / seconds, 70.0)
  expect_figure(open_plate(wide_circles(count, seconds)), [pendulum, pendulum], "1 : 1")
}

test "slow eights are fitted at their own speed and size" with test_tabs {
  tab = open_plate(draw(20.0, t => eight(t / 5.0)))
  expect_figure(tab, [(0.2, 60.0), (0.4, 30.0)], "1 : 2")
}

test "slow circles are fitted from a pointer that's heard from five times a second" with test_tabs {
  set_time_limit(2m)
  tab = open_page()
  point_at(tab, middle + circle(3500.0, 0.0))
  tab.pointer_down()
  for i in 1..=100 {
    wait(200ms)
    point_at(tab, middle + circle(3500.0, F64(i) / 20.0))
  }

  tab.pointer_up()
  expect_figure(tab, [(0.25, 70.0), (0.25, 70.0)], "1 : 1")
}
