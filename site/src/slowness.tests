// What the page shows for loops that are drawn slowly, or too fast.
import test_tabs { css, wait }
import ./path
import ./stroke { Stroke }
import ./testing/gestures { expect_figure, hand_line, open_page, open_plate, point_at, spots_in }
import ./testing/hands { circle, draw, eight, middle, twitch }

with test_tabs

fn circles(count: F64, seconds_each: F64) -> Stroke {
  draw(count * seconds_each, t => circle(3500.0, t / seconds_each))
}

// Waits for the hand to be played back, and checks that its whole stroke is there alone.
fn expect_refusal(stroke: Stroke, advice: Str) {
  tab = open_plate(stroke)
  wait(Duration.from_ms((stroke.seconds() * 1000.0).to_int_clamped() + 2000))
  expect tab.has_text(css("[role=status].refused"), advice)
  expect hand_line(tab) == spots_in(path.smooth(stroke.spots()))
  expect tab.count(css(".strand")) == 0
}

test "slow circles are fitted at their own speed and size" {
  (count, seconds) = each((5.0, 4.0), (3.0, 10.0))
  pendulum = (1.0 / seconds, 70.0)
  expect_figure(open_plate(circles(count, seconds)), [pendulum, pendulum], "1 : 1")
}

test "slow eights are fitted at their own speed and size" {
  tab = open_plate(draw(20.0, t => eight(t / 5.0)))
  expect_figure(tab, [(0.2, 60.0), (0.4, 30.0)], "1 : 2")
}

test "slow circles are fitted from a pointer that's heard from five times a second" {
  set_time_limit(2m)
  tab = open_page()
  point_at(tab, middle + circle(3500.0, 0.0))
  tab.pointer_down()
  for i in 1..=100 {
    wait(200ms)
    point_at(tab, middle + circle(3500.0, F64(i) / 20.0))
  }

  tab.pointer_up()
  expect_figure(tab, [(0.25, 70.0), (0.25, 70.0)], "1 : 1")
}

test "two slow circles, or one and a long rest, are kept with the advice to go round more" {
  var rested = circles(1.0, 1.0)
  twitch(edit rested, 125, 40)
  expect_refusal(each(circles(2.0, 5.0), rested), "Go round at least three or four times.")
}

test "circles of twenty seconds each are kept with the advice to go faster" {
  set_time_limit(2m)
  expect_refusal(circles(4.0, 20.0), "Go faster")
}

test "ten circles a second are kept with the advice to go slower" {
  expect_refusal(circles(20.0, 0.1), "Go slower")
}
