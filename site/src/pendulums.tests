import test_tabs { BrowserTab, css, open_tab, wait }
import ./gestures { manners, open_page, readings, scribble, scribble_one_loop, spots_in }
import ./hands { circle }

with test_tabs

fn number(tab: BrowserTab, selector: Str, name: Str) -> F64 {
  tab.attribute(css(selector), name)?.to_float() else panic("{selector} has no {name}")
}

test "the rack gives each pendulum's manner, speed, size and timing" {
  set_time_limit(2m)
  tab = open_page()

  // The two swings are let go after 3.25 and 7.75 turns. The first goes from the right to the
  // bottom, and the second from the top to the left, so each is as far through as that says.
  scribble(tab, 4.0, t => {
    slow = circle(2500.0, 0.8125 * t)
    fast = circle(1000.0, -1.9375 * t - 0.25)
    vec2(slow.x + 0.5 * fast.x, 0.5 * slow.y + fast.y)
  })

  expect manners(tab) == ["Clockwise", "Anticlockwise"]
  (slow, fast) = (readings(tab, 0), readings(tab, 1))
  expect slow[0] == 0.81 and slow[1] == 50.0 and slow[2].is_near(90.0, 4.0)
  expect fast[0].is_near(1.94, 0.011) and fast[1].is_near(20.0, 1.0) and fast[2].is_near(270.0, 6.0)
}

test "the nib is at the end of the wet ink, and goes when the plate is finished" {
  tab = open_tab("/")
  tab.type("Progress", "437")
  wet = spots_in(tab.attribute(css("#paper .strand"), "d") else "")
  nib = vec2(number(tab, ".nib", "cx"), number(tab, ".nib", "cy"))
  expect (wet[wet.size - 1].vector() - nib).length() < 100.0
  expect tab.count(css(".linkage .arm")) == 2
  tab.click("Finish")
  expect tab.count(css(".nib")) == 0
}

test "the bobs swing, and less widely as the plate goes on" {
  tab = open_tab("/")
  tab.type("Progress", each("10", "950"))
  share = if tab.value("Progress") == "10" { 0.95 } else { 0.11 }
  tab.click("Play")
  var widest = 0.0
  for _ in 0..30 {
    wait(20ms)
    widest = max(widest, number(tab, ".pendulum-0 .bob", "cx").abs())
  }

  expect widest.is_near(widest_swing * share, widest_swing * share * 0.06)
}

test "the rack is empty for a stroke that was refused" {
  set_time_limit(2m)
  tab = open_page()
  expect tab.count(css(".bob")) == 2
  scribble_one_loop(tab)
  expect tab.count(css(".bob")) == 0 and tab.is_visible("No pendulums were found in this stroke.")
}
