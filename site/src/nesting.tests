// What the page shows for loops within loops, and for the wavering loops that look like them.
import math { tau }
import test_tabs
import vectors { vec2 }
import ./testing/gestures {
  expect_figure, manners, numbers, open_page, open_plate, rhythms, scribble,
}
import ./testing/hands { circle, draw }

with test_tabs

test "a big loop with a small one inside it is two pendulums at 2 : 3" {
  set_time_limit(2m)
  tab = open_page()
  scribble(tab, 8.0, t => circle(2000.0, t) + circle(1500.0, 1.5 * t))
  expect_figure(tab, [(1.0, 40.0), (1.5, 30.0)], "2 : 3")
  expect manners(tab) == ["Clockwise", "Clockwise"]
}

test "two clockwise circles at 3 : 4 are both pendulums" {
  tab = open_plate(draw(10.0, t => circle(2000.0, 0.9 * t) + circle(1200.0, 1.2 * t)))
  expect_figure(tab, [(0.9, 40.0), (1.2, 24.0)], "3 : 4")
  expect manners(tab) == ["Clockwise", "Clockwise"]
}

test "two anticlockwise circles at 3 : 5 are both pendulums, though the faster is the larger" {
  tab = open_plate(draw(15.0, t => circle(1500.0, -0.6 * t) + circle(2000.0, -t)))
  expect_figure(tab, [(0.6, 30.0), (1.0, 40.0)], "3 : 5")
  expect manners(tab) == ["Anticlockwise", "Anticlockwise"]
}

test "three clockwise circles at 2 : 3 : 4 are all pendulums" {
  tab = open_plate(
    draw(8.0, t => circle(1250.0, t) + circle(1500.0, 1.5 * t) + circle(1250.0, 2.0 * t))
  )

  expect_figure(tab, [(1.0, 25.0), (1.5, 30.0), (2.0, 25.0)], "2 : 3 : 4")
  expect manners(tab) == ["Clockwise", "Clockwise", "Clockwise"]
}

test "three level swings at 2 : 3 : 5 are all pendulums" {
  tab = open_plate(draw(8.0, t => {
    vec2((circle(1150.0, t) + circle(1000.0, 1.5 * t) + circle(1150.0, 2.5 * t)).x, 0.0)
  }))

  expect_figure(tab, [(1.0, 23.0), (1.5, 20.0), (2.5, 23.0)], "2 : 3 : 5")
  expect manners(tab) == ["Side to side", "Side to side", "Side to side"]
}

test "circles that swell and shrink by a tenth are still plain circles" {
  tab = open_plate(draw(8.0, t => circle(2500.0 + 250.0 * (tau * t / 2.0).sin(), t)))
  expect_figure(tab, [(1.0, 50.0), (1.0, 50.0)], "1 : 1")
}

test "a spiral is still plain circles" {
  tab = open_plate(draw(6.0, t => circle(1000.0 + 250.0 * t, 1.5 * t)))
  expect numbers(tab, "speed") == ["1.50 Hz", "1.50 Hz"]
  expect rhythms(tab)[1] == "1 : 1"
}
