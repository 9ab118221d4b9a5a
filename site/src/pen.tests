import test_tabs { css, wait }
import vectors { vec2 }
import ./spot { Spot }
import ./testing/gestures {
  frame_shown, hand_line, headline, open_page, paper, point_at, scribble, scribble_one_loop, strand,
  swirl,
}
import ./testing/hands { circle, draw_aimlessly, eight, middle }

with test_tabs

test "the pendulums carry a scribble on from exactly where it was let go" {
  set_time_limit(2m)
  tab = open_page()
  swirl(tab, 3.24, eight)
  expect headline(tab) == "Keep swirling…"
  tab.pointer_up()
  expect headline(tab) == "The pendulums have the pen."
  wait(2s)

  end = hand_line(tab).last() else panic("there's no stroke")
  expect end.distance_to(Spot.nearest(middle + eight(3.24))) < 20.0
  expect strand(tab, 0)[0] == end

  // A quarter of a loop later, the hand would have been back at the crossing.
  expect strand(tab, 0)[..45].any(spot => spot.distance_to(Spot.nearest(middle)) < 250.0)

  wait(45s)
  expect headline(tab) == "The plate is finished." and tab.count(css(".strand")) == 64
  for index in 1..64 {
    expect strand(tab, index - 1).last() == strand(tab, index)[0]
  }

  expect strand(tab, 63).all(spot => spot.distance_to(Spot.nearest(middle)) < 400.0)
}

test "a single loop is refused, and stays on the paper" {
  set_time_limit(2m)
  tab = open_page()
  swirl(tab, 1.0, t => circle(2000.0, t))
  drawn = hand_line(tab)
  tab.pointer_up()
  wait(2s)
  expect headline(tab) == "Too little repetition to fit."
  expect tab.has_text(css("header"), "Go round at least three or four times")
  expect drawn.size > 25 and hand_line(tab) == drawn
  expect tab.count(css(".strand")) == 0
}

test "an aimless scribble is refused with its own advice" {
  set_time_limit(2m)
  tab = open_page()
  point_at(tab, middle)
  tab.pointer_down()
  for spots in draw_aimlessly(1, 5.0, 3.0).spots().chunks(2) {
    wait(32ms)
    point_at(tab, spots[0].vector())
  }

  tab.pointer_up()
  expect headline(tab) == "Too little repetition to fit."
  expect tab.has_text(css("header"), "the same shape again and again")
}

test "a tap, a right click and an abandoned stroke all leave the plate alone" {
  set_time_limit(2m)
  tab = open_page()
  scribble_one_loop(tab)
  kept = hand_line(tab)
  scribble(tab, 0.08, t => vec2(500.0 * t, 0.0))
  tab.right_click(paper())
  expect hand_line(tab) == kept

  swirl(tab, 3.24, eight)
  expect hand_line(tab) != kept
  tab.press("escape")
  point_at(tab, middle)
  tab.pointer_up()
  expect hand_line(tab) == kept
}

test "a press that opens a menu doesn't leave the pen down" {
  set_time_limit(2m)
  tab = open_page()
  point_at(tab, middle)
  tab.pointer_down()
  tab.fire_event(paper(), "contextmenu")
  point_at(tab, middle + circle(2000.0, 0.0))
  expect headline(tab) == "Swirl a few loops on the paper."
}

test "a rest before letting go doesn't spoil a scribble" {
  set_time_limit(2m)
  tab = open_page()
  swirl(tab, 3.24, eight)
  wait(5s)
  tab.pointer_up()
  expect headline(tab) == "The pendulums have the pen."
}

test "a second finger is ignored, and an interrupted touch keeps its stroke" {
  set_time_limit(2m)
  tab = open_page()
  tab.finger_down(paper(), 2000.0, 2000.0)
  tab.finger_move(paper(), 4000.0, 2000.0)
  tab.finger_down(paper(), 8000.0, 8000.0, finger: 2)
  tab.finger_move(paper(), 8000.0, 6000.0, finger: 2)
  tab.finger_up(finger: 2)
  expect headline(tab) == "Keep swirling…"
  tab.finger_move(paper(), 6000.0, 2000.0)
  tab.cancel_touch()
  expect headline(tab) == "Too little repetition to fit."
  expect hand_line(tab).all(spot => (spot.y - 2000).abs() < 20)
  expect ((hand_line(tab).last()?.x else 0) - 6000).abs() < 20
}

test "a stroke ends where it was when the window lost the focus, and the pen stays up" {
  set_time_limit(2m)
  tab = open_page()
  swirl(tab, 3.24, eight)
  drawn = hand_line(tab)
  tab.hide()
  tab.show()
  expect headline(tab) == "The pendulums have the pen."

  // The button was never let go, as far as the page knows.
  point_at(tab, middle)
  tab.pointer_up()
  tab.click("Finish")
  expect hand_line(tab) == drawn and strand(tab, 0)[0] == drawn.last()

  // It happens each time, and a stroke that's refused is kept too.
  swirl(tab, 0.4, t => circle(2000.0, t))
  arc = hand_line(tab)
  tab.hide()
  tab.show()
  expect headline(tab) == "Too little repetition to fit." and hand_line(tab) == arc
}

test "losing the focus with the pen up, or only pressed, leaves the plate alone" {
  set_time_limit(2m)
  tab = open_page()
  opening = hand_line(tab)
  point_at(tab, middle)
  if each(false, true) { tab.pointer_down() }
  tab.hide()
  tab.show()
  point_at(tab, middle + circle(2000.0, 0.0))
  expect headline(tab) == "Swirl a few loops on the paper." and hand_line(tab) == opening
}

test "a stroke that runs off the paper is kept whole, and brought into view" {
  set_time_limit(2m)
  tab = open_page()
  scribble(tab, 0.4, t => vec2(20_000.0 * t, 0.0))
  expect ((hand_line(tab).last()?.x else 0) - 13_000).abs() < 20
  frame = frame_shown(tab)
  expect frame.left < 5000 and frame.left + frame.size > 13_000
}
