import test_tabs { css, wait }
import ./path
import ./stroke { Stroke }
import ./testing/gestures { hand_line, open_plate, spots_in }
import ./testing/hands { twitch, wide_circles }

with test_tabs

// Waits for the hand to be played back, and checks that its whole stroke is there alone.
fn expect_refusal(stroke: Stroke, advice: Str) {
  tab = open_plate(stroke)
  wait(Duration.from_ms((stroke.seconds() * 1000.0).to_int_clamped() + 2000))
  expect tab.has_text(css("[role=status].refused"), advice)
  expect hand_line(tab) == spots_in(path.smooth(stroke.spots()))
  expect tab.count(css(".strand")) == 0
}

test "two slow circles, or one and a long rest, are kept with the advice to go round more" {
  var rested = wide_circles(1.0, 1.0)
  twitch(edit rested, 125, 40)
  expect_refusal(each(wide_circles(2.0, 5.0), rested), "Go round at least three or four times.")
}

test "circles of twenty seconds each are kept with the advice to go faster" {
  set_time_limit(2m)
  expect_refusal(wide_circles(4.0, 20.0), "Go faster")
}

test "ten circles a second are kept with the advice to go slower" {
  expect_refusal(wide_circles(20.0, 0.1), "Go slower")
}
