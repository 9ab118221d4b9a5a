// What the page shows when the pen rests before the loops or after them.
import test_tabs { wait }
import vectors { vec2 }
import ./path
import ./stroke { Stroke }
import ./testing/gestures {
  expect_figure, hand_line, open_copied_link, open_page, open_plate, point_at, spots_in, strand,
  swirl,
}
import ./testing/hands { carry_on, circle, draw, eight, middle, twitch }

with test_tabs

const circle_pendulums = [(1.5, 50.0), (1.5, 50.0)]

fn five_circles() -> Stroke { draw(5.0 / 1.5, t => circle(2500.0, 1.5 * t)) }

test "a second of twitches before letting go doesn't shrink the web or move it" {
  set_time_limit(2m)
  tab = open_page()
  swirl(tab, 3.32, t => circle(2500.0, 1.5 * t))
  end = middle + circle(2500.0, 1.5 * 3.32)
  for i in 1..=5 {
    wait(200ms)
    point_at(tab, end + vec2(15.0 * F64(i % 2), 0.0))
  }

  drawn = hand_line(tab)
  tab.pointer_up()
  expect_figure(tab, circle_pendulums, "1 : 1")
  expect hand_line(tab) == drawn
  expect (strand(tab, 0)[0].vector() - end - vec2(15.0, 0.0)).length() < 7.0
}

test "circles outlast a ten-second rest, which is kept in the stroke and in its link" {
  var stroke = five_circles()
  twitch(edit stroke, 250, 40, size: 50)
  tab = open_plate(stroke)
  expect_figure(tab, circle_pendulums, "1 : 1")
  expect hand_line(tab) == spots_in(path.smooth(stroke.spots()))

  friend = open_copied_link(tab)
  friend.click("Finish")
  expect hand_line(friend) == hand_line(tab) and strand(friend, 50) == strand(tab, 50)
}

test "a trembling rest before the circles doesn't shrink the web" {
  var stroke = Stroke(five_circles().spots()[0])
  twitch(edit stroke, 75, 40)
  carry_on(edit stroke, five_circles())
  expect_figure(open_plate(stroke), circle_pendulums, "1 : 1")
}

test "eights that rest at their far end are still centered on the crossing" {
  var stroke = draw(4.25 / 0.8, t => eight(0.8 * t))
  twitch(edit stroke, 50, 40)
  expect_figure(open_plate(stroke), [(0.8, 60.0), (1.6, 30.0)], "1 : 2")
}
