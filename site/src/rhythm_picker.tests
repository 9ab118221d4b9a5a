import test_tabs { BrowserTab, css, open_tab }
import ./gestures { hand_line, numbers, open_page, scribble, scribble_one_loop, spots_in, strand }
import ./hands { circle, draw }

with test_tabs

fn labels(tab: BrowserTab) -> List<Text> { tab.texts(css(".choices button")) }

fn chosen(tab: BrowserTab) -> List<Text> { tab.texts(css(".choices [aria-pressed=true]")) }

fn speeds(tab: BrowserTab) -> List<Text> { numbers(tab, "speed") }

test "tidying retunes the pendulums and redraws the web, from the same pen" {
  set_time_limit(2m)
  tab = open_page()
  scribble(tab, 4.0, t => circle(2000.0, 1.0 * t) + circle(1200.0, -2.2 * t))
  tab.click("Finish")
  expect labels(tab) == ["As drawn", "1 : 2", "3 : 7", "2 : 5", "4 : 9"]
  expect chosen(tab) == ["As drawn"] and speeds(tab) == ["1.00 Hz", "2.20 Hz"]
  (hand, web) = (hand_line(tab), strand(tab, 20))

  tab.click("1 : 2")
  expect chosen(tab) == ["1 : 2"] and speeds(tab) == ["1.05 Hz", "2.10 Hz"]
  expect tab.attribute("1 : 2", "data-tip") == "Changes no speed by more than 5%"
  expect hand_line(tab) == hand and strand(tab, 20) != web
  expect strand(tab, 0)[0] == hand.last()

  tab.click("As drawn")
  expect strand(tab, 20) == web
}

test "a rhythm's sketch closes after as many swings as it says" {
  tab = open_tab("/")
  expect labels(tab)[1] == "2 : 3"
  figure = spots_in(tab.attribute(css(".choices button:nth-of-type(2) path"), "d") else "")
  closes_after = List.filled_by(6, swings => figure[24 * swings].distance_to(figure[0]) < 2.0)
  expect closes_after == [true, false, false, true, false, false]
}

test "a new scribble starts as it was drawn" {
  tab = open_tab("/")
  tab.click("2 : 3")
  tab.click("Eights")
  expect chosen(tab) == ["As drawn"] and labels(tab)[1] == "1 : 2"
}

test "a refused stroke is offered no rhythms" {
  set_time_limit(2m)
  tab = open_page()
  scribble_one_loop(tab)
  expect labels(tab) == []
  expect tab.is_visible("Tidy rhythms are offered here once there are pendulums to tune.")
}

test "speeds that no rhythm is near are left as drawn, and the page says so" {
  stroke = draw(8.0, t => circle(3000.0, 0.2 * t) + circle(500.0, 5.0 * t))
  tab = open_tab(gestures.link_to(stroke))
  expect labels(tab) == ["As drawn"] and speeds(tab) == ["0.20 Hz", "5.00 Hz"]
  expect tab.is_visible("No whole-number rhythm is near these speeds.")
}

test "three pendulums each take up their own term of a rhythm" {
  stroke = draw(6.0, t => circle(2000.0, t) + circle(900.0, -2.1 * t) + circle(600.0, 2.9 * t))
  tab = gestures.open_plate(stroke)
  expect speeds(tab) == ["1.00 Hz", "2.10 Hz", "2.90 Hz"]
  tab.click("1 : 2 : 3")
  expect chosen(tab) == ["1 : 2 : 3"] and speeds(tab) == ["1.01 Hz", "2.01 Hz", "3.02 Hz"]
}
