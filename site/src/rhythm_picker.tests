import test_tabs { css, open_tab }
import ./testing/gestures {
  chosen_rhythm, hand_line, link_to, numbers, open_page, open_plate, rhythms, scribble,
  scribble_one_loop, spots_in, strand,
}
import ./testing/hands { circle, draw }

with test_tabs

test "tidying retunes the pendulums and redraws the web, from the same pen" {
  set_time_limit(2m)
  tab = open_page()
  scribble(tab, 4.0, t => circle(2000.0, 1.0 * t) + circle(1200.0, -2.2 * t))
  tab.click("Finish")
  expect rhythms(tab) == ["As drawn", "1 : 2", "3 : 7", "2 : 5", "4 : 9"]
  expect chosen_rhythm(tab) == "As drawn" and numbers(tab, "speed") == ["1.00 Hz", "2.20 Hz"]
  (hand, web) = (hand_line(tab), strand(tab, 20))

  tab.click("1 : 2")
  expect chosen_rhythm(tab) == "1 : 2" and numbers(tab, "speed") == ["1.05 Hz", "2.10 Hz"]
  expect tab.attribute("1 : 2", "data-tip") == "Changes no speed by more than 5%"
  expect hand_line(tab) == hand and strand(tab, 20) != web
  expect strand(tab, 0)[0] == hand.last()

  tab.click("As drawn")
  expect strand(tab, 20) == web
}

test "a rhythm's sketch closes after as many swings as it says" {
  tab = open_tab("/")
  expect rhythms(tab)[1] == "2 : 3"
  figure = spots_in(tab.attribute(css(".choices button:nth-of-type(2) path"), "d") else "")
  closes_after = List.filled_by(6, swings => figure[24 * swings].distance_to(figure[0]) < 2.0)
  expect closes_after == [true, false, false, true, false, false]
}

test "a new scribble starts as it was drawn" {
  tab = open_tab("/")
  tab.click("2 : 3")
  tab.click("Eights")
  expect chosen_rhythm(tab) == "As drawn" and rhythms(tab)[1] == "1 : 2"
}

test "a refused stroke is offered no rhythms" {
  set_time_limit(2m)
  tab = open_page()
  scribble_one_loop(tab)
  expect rhythms(tab) == []
  expect tab.is_visible("Tidy rhythms are offered here once there are pendulums to tune.")
}

test "speeds that no rhythm is near are left as drawn, and the page says so" {
  stroke = draw(8.0, t => circle(3000.0, 0.2 * t) + circle(500.0, 5.0 * t))
  tab = open_tab(link_to(stroke))
  expect rhythms(tab) == ["As drawn"] and numbers(tab, "speed") == ["0.20 Hz", "5.00 Hz"]
  expect tab.is_visible("No whole-number rhythm is near these speeds.")
}

test "three pendulums each take up their own term of a rhythm" {
  stroke = draw(6.0, t => circle(2000.0, t) + circle(900.0, -2.1 * t) + circle(600.0, 2.9 * t))
  tab = open_plate(stroke)
  expect numbers(tab, "speed") == ["1.00 Hz", "2.10 Hz", "2.90 Hz"]
  tab.click("1 : 2 : 3")
  expect chosen_rhythm(tab) == "1 : 2 : 3"
    and numbers(tab, "speed") == ["1.01 Hz", "2.01 Hz", "3.02 Hz"]
}
