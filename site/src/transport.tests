import test_tabs { css, open_blank_tab, open_tab, wait }
import ./example { Example }
import ./testing/gestures {
  finished_circles, frame_shown, hand_line, headline, open_page, open_plate, scribble_one_loop,
  set_largest, shows_hand, spots_in, strand, swirl,
}
import ./testing/hands { circle, steady_circles }

with test_tabs

test "the page opens on a plate that's being drawn, and invites a scribble" {
  tab = open_tab("/")
  expect tab.is_visible("Swirl a few loops here, then let go")
  expect tab.count(css(".dry .strand")) == 19
  wait(2s)
  expect tab.count(css(".dry .strand")) == 23
  tab.click("Loops")
  expect not tab.is_visible("Swirl a few loops here, then let go")
}

test "an example is traced by hand first, and then carried on" {
  tab = open_tab("/")
  tab.set_frame_rate(10)
  tab.click("Eights")
  wait(2s)
  expect headline(tab) == "First, the hand." and tab.count(css(".strand")) == 0
  expect 200 < hand_line(tab).size < 260
  wait(4s)
  expect headline(tab) == "The pendulums have the pen."
  expect strand(tab, 0)[0] == Example.eight.stroke().end()
}

test "a plate can be paused, wound to any moment, finished and replayed" {
  tab = open_tab("/")
  tab.click("Loops")
  tab.type("Progress", "500")
  wait(1s)
  expect headline(tab) == "The pendulums are waiting." and tab.count(css(".dry .strand")) == 32
  tab.click("Play")
  wait(1s)
  tab.click("Pause")
  paused_at = tab.value("Progress")
  wait(1s)
  expect 525 <= (paused_at.to_int() else 0) <= 535 and tab.value("Progress") == paused_at
  tab.click("Finish")
  expect tab.count(css(".strand")) == 64 and tab.is_disabled("Finish")
  tab.click("Replay")
  wait(1s)
  expect headline(tab) == "First, the hand." and tab.is_visible("Pause")
}

test "the tracing of the hand can be paused, and goes on from there" {
  tab = open_plate(steady_circles())
  wait(2s)
  tab.click("Pause")
  traced = hand_line(tab)
  wait(10s)
  expect 200 < traced.size < 260 and hand_line(tab) == traced
  expect headline(tab) == "First, the hand." and tab.count(css(".strand")) == 0
  tab.click("Play")
  wait(4s)
  expect headline(tab) == "The pendulums have the pen."
}

test "a refused stroke has nothing to play" {
  set_time_limit(2m)
  tab = open_page()
  scribble_one_loop(tab)
  wait(1s)
  expect tab.is_disabled("Replay") and tab.is_disabled("Progress") and tab.is_disabled("Finish")
}

test "someone who wants less motion gets finished plates, until they ask for a replay" {
  tab = open_blank_tab()
  tab.set_reduced_motion(true)
  tab.visit("/")
  expect tab.count(css(".strand")) == 64
  tab.click("Petals")
  expect headline(tab) == "The plate is finished."
  tab.click("Replay")
  expect headline(tab) == "First, the hand."
}

test "the pendulums wait while a new stroke hides them" {
  set_time_limit(2m)
  tab = open_page()
  swirl(tab, 0.2, t => circle(2000.0, t))
  hidden_at = tab.value("Progress")
  wait(3s)
  expect tab.value("Progress") == hidden_at
  tab.press("escape")
  wait(1s)
  expect tab.value("Progress") != hidden_at
}

test "a figure that's set larger than the sheet is in view from its first moments" {
  set_time_limit(2m)
  tab = finished_circles()
  set_largest(tab)
  for progress in [0, 1, 2, 5, 15] {
    tab.type("Progress", "{progress}")
    frame = frame_shown(tab)
    expect spots_in(tab.attribute(css("#paper .strand"), "d") else "")
      .all(spot => frame.holds(spot))
  }
}

test "Web only keeps playback's place, and a replay still traces the hand's line" {
  tab = open_plate(steady_circles())
  tab.type("Progress", "500")
  half = List.filled_by(32, index => strand(tab, index))
  tab.click("Web only")
  wait(1s)
  expect headline(tab) == "The pendulums are waiting." and tab.value("Progress") == "500"
  expect tab.count(css(".dry .strand")) == 32 and not shows_hand(tab)
  expect List.filled_by(32, index => strand(tab, index)) == half

  tab.click("Finish")
  tab.click("Replay")
  wait(2s)
  expect headline(tab) == "First, the hand." and 200 < hand_line(tab).size < 260
  wait(4s)
  expect headline(tab) == "The pendulums have the pen." and not shows_hand(tab)
  wait(45s)
  expect headline(tab) == "The plate is finished."
  expect tab.count(css(".strand")) == 64 and not shows_hand(tab)
}
