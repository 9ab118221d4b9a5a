import test_tabs { BrowserTab, css, open_tab, wait }
import vectors { vec2 }
import ./testing/gestures {
  chosen_rhythm, frame_shown, hand_line, open_page, open_plate, paper, rack, scribble, shows_hand,
  shrunken_circles, whole_web,
}
import ./testing/hands { circle, draw }

with test_tabs

test "a stroke stays where it was drawn as the pen lifts, and then glides to the middle" {
  set_time_limit(2m)
  tab = open_page()
  scribble(tab, 2.0, t => circle(1500.0, 2.0 * t) - vec2(3000.0, 3000.0))
  expect tab.attribute(css(".dry"), "viewBox") == "0 0 10000 10000"
  wait(5s)
  box = tab.bounding_box(paper())
  line = tab.bounding_box(css(".hand"))
  expect line.width > 0.7 * box.width
  expect (line.x + line.width / 2.0).is_near(box.x + box.width / 2.0, 30.0)
}

test "the invitation to scribble leaves the paper once a pendulum is set" {
  tab = open_tab("/")
  expect tab.count(css(".sheet .label")) == 1
  tab.press_in("Pendulum 1 size", "up")
  expect tab.count(css(".sheet .label")) == 0
}

// The bare paper to the left of the finished web, to its right, above it and below it, as shares of
// the picture's width.
fn margins(tab: BrowserTab) -> [F64; 4] {
  (web, frame) = (whole_web(tab), frame_shown(tab))
  xs = web.map(spot => Int(spot.x) - frame.left).sorted()
  ys = web.map(spot => Int(spot.y) - frame.top).sorted()
  (last, size) = (web.size - 1, F64(frame.size))
  [F64(xs[0]) / size, 1.0 - F64(xs[last]) / size, F64(ys[0]) / size, 1.0 - F64(ys[last]) / size]
}

fn span(tab: BrowserTab) -> F64 { 1.0 - margins(tab)[..2].sum() }

test "Web only takes the scribble off the paper and changes nothing else, and puts it back" {
  tab = open_tab("/")
  expect not tab.is_checked("Web only")
  tab.click("3 : 4")
  tab.click("Finish")
  (hand, web, frame, readings) = (hand_line(tab), whole_web(tab), frame_shown(tab), rack(tab))
  (sliders, address) = (tab.texts(css(".reading")), tab.address())
  for is_on in [true, false] {
    tab.click("Web only")
    expect tab.is_checked("Web only") == is_on and shows_hand(tab) != is_on
    expect whole_web(tab) == web and rack(tab) == readings and chosen_rhythm(tab) == "3 : 4"
    expect tab.texts(css(".reading")) == sliders and tab.is_disabled("Earlier plate")
  }

  expect (hand_line(tab), frame_shown(tab), tab.address()) == (hand, frame, address)
}

test "with Web only, the picture is framed round the web alone" {
  tab = shrunken_circles()
  expect span(tab).is_near(0.58, 0.02)
  tab.click("Web only")
  [left, right, above, below] = margins(tab)
  expect span(tab).is_near(5.0 / 6.0, 0.001)
  expect left.is_near(right, 0.001) and above.is_near(below, 0.001)
}

test "Web only hides a move into the loops, and enlarges a small web only as far as ever" {
  tab = open_plate(draw(5.6, t => {
    if t < 0.6 {
      vec2(-4200.0, -4200.0).mix(circle(1000.0, 0.0), t / 0.6)
    } else {
      circle(1000.0, t - 0.6)
    }
  }))

  tab.click("Finish")
  expect span(tab).is_near(1.0 / 3.0, 0.03)
  tab.click("Web only")
  expect not shows_hand(tab) and span(tab).is_near(0.8, 0.03) and frame_shown(tab).size == 2500
}
