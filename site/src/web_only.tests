// The switch that shows a web without its scribble.
import test_tabs { BrowserTab, css, open_tab, wait }
import vectors { vec2 }
import ./frame { Frame }
import ./testing/gestures {
  chosen_rhythm, finished_circles, frame_shown, hand_line, headline, open_copied_link, open_page,
  open_plate, rack, scribble_one_loop, shows_hand, shrunken_circles, strand, swirl, whole_web,
}
import ./testing/hands { circle, draw, steady_circles }

with test_tabs

// The bare paper to the left of the finished web, to its right, above it and below it, as shares of
// the picture's width.
fn margins(tab: BrowserTab) -> [F64; 4] {
  (web, frame) = (whole_web(tab), frame_shown(tab))
  xs = web.map(spot => Int(spot.x) - frame.left).sorted()
  ys = web.map(spot => Int(spot.y) - frame.top).sorted()
  (last, size) = (web.size - 1, F64(frame.size))
  [F64(xs[0]) / size, 1.0 - F64(xs[last]) / size, F64(ys[0]) / size, 1.0 - F64(ys[last]) / size]
}

fn span(tab: BrowserTab) -> F64 { 1.0 - margins(tab)[..2].sum() }

test "Web only takes the scribble off the paper and changes nothing else, and puts it back" {
  tab = open_tab("/")
  expect not tab.is_checked("Web only")
  tab.click("3 : 4")
  tab.click("Finish")
  (hand, web, frame, readings) = (hand_line(tab), whole_web(tab), frame_shown(tab), rack(tab))
  (sliders, address) = (tab.texts(css(".reading")), tab.address())
  for is_on in [true, false] {
    tab.click("Web only")
    expect tab.is_checked("Web only") == is_on and shows_hand(tab) != is_on
    expect whole_web(tab) == web and rack(tab) == readings and chosen_rhythm(tab) == "3 : 4"
    expect tab.texts(css(".reading")) == sliders and tab.is_disabled("Earlier plate")
  }

  expect (hand_line(tab), frame_shown(tab), tab.address()) == (hand, frame, address)
}

test "with Web only, the picture is framed round the web alone" {
  tab = shrunken_circles()
  expect span(tab).is_near(0.58, 0.02)
  tab.click("Web only")
  [left, right, above, below] = margins(tab)
  expect span(tab).is_near(5.0 / 6.0, 0.001)
  expect left.is_near(right, 0.001) and above.is_near(below, 0.001)
}

test "Web only hides a move into the loops, and enlarges a small web only as far as ever" {
  tab = open_plate(draw(5.6, t => {
    if t < 0.6 {
      vec2(-4200.0, -4200.0).mix(circle(1000.0, 0.0), t / 0.6)
    } else {
      circle(1000.0, t - 0.6)
    }
  }))

  tab.click("Finish")
  expect span(tab).is_near(1.0 / 3.0, 0.03)
  tab.click("Web only")
  expect not shows_hand(tab) and span(tab).is_near(0.8, 0.03) and frame_shown(tab).size == 2500
}

test "Web only keeps playback's place, and a replay still traces the hand's line" {
  tab = open_plate(steady_circles())
  tab.type("Progress", "500")
  half = List.filled_by(32, index => strand(tab, index))
  tab.click("Web only")
  wait(1s)
  expect headline(tab) == "The pendulums are waiting." and tab.value("Progress") == "500"
  expect tab.count(css(".dry .strand")) == 32 and not shows_hand(tab)
  expect List.filled_by(32, index => strand(tab, index)) == half

  tab.click("Finish")
  tab.click("Replay")
  wait(2s)
  expect headline(tab) == "First, the hand." and 200 < hand_line(tab).size < 260
  wait(4s)
  expect headline(tab) == "The pendulums have the pen." and not shows_hand(tab)
  wait(45s)
  expect headline(tab) == "The plate is finished."
  expect tab.count(css(".strand")) == 64 and not shows_hand(tab)
}

fn swirl_circles(tab: BrowserTab) { swirl(tab, 5.0, t => circle(2500.0, t)) }

test "each plate has its own Web only, and a new scribble starts with the one that it covers" {
  set_time_limit(3m)
  tab = open_page()
  swirl_circles(tab)
  tab.pointer_up()
  first_circles = hand_line(tab)
  tab.click("Eights")
  tab.click("Web only")
  eights = rack(tab)

  swirl_circles(tab)
  expect hand_line(tab) == first_circles
  tab.pointer_up()
  tab.click("Finish")
  expect tab.is_checked("Web only") and not shows_hand(tab) and tab.count(css(".strand")) == 64
  expect rack(tab) != eights

  tab.click("Earlier plate")
  expect rack(tab) == eights and tab.is_checked("Web only") and not shows_hand(tab)
  tab.click("Earlier plate")
  expect hand_line(tab) == first_circles and not tab.is_checked("Web only")
}

test "a refused stroke stays on the paper with Web only, and hands that on to the next plate" {
  set_time_limit(2m)
  tab = open_page()
  tab.click("Web only")
  scribble_one_loop(tab)
  wait(1s)
  expect headline(tab) == "Too little repetition to fit." and hand_line(tab).size > 25
  expect tab.is_checked("Web only")
  tab.click("Loops")
  tab.click("Finish")
  expect tab.is_checked("Web only") and not shows_hand(tab)
}

test "a reload, a link and Back to my hand all keep Web only, and the link keeps the scribble" {
  set_time_limit(2m)
  tab = finished_circles()
  for button in ["Add a pendulum", "1 : 1 : 2", "Aurora", "Web only"] { tab.click(button) }

  (web, frame) = (whole_web(tab), frame_shown(tab))
  friend = open_copied_link(tab)
  tab.reload()
  for each_tab in [tab, friend] {
    each_tab.click("Finish")
    expect each_tab.is_checked("Web only") and not shows_hand(each_tab)
    expect whole_web(each_tab) == web and frame_shown(each_tab) == frame
    expect each_tab.texts(css("[aria-pressed=true]")) == ["1 : 1 : 2", "Aurora"]
  }

  friend.click("Web only")
  expect hand_line(friend) == hand_line(finished_circles())
  friend.click("Web only")
  friend.click("Back to my hand")
  expect rack(friend).size == 2 and friend.is_checked("Web only") and not shows_hand(friend)
}

const old_link: Str = embed "sent_links/set_pendulums.txt"

test "an old link opens with Web only off, even over a plate that has it on" {
  tab = open_tab("/#{old_link.trim()}")
  for _ in 0..2 {
    tab.click("Finish")
    expect not tab.is_checked("Web only") and shows_hand(tab)
    expect frame_shown(tab) == Frame { left: 1044, top: 947, size: 7912 }
    tab.click("Web only")
    tab.visit("/#{old_link.trim()}")
  }
}

test "the keys for the plates still work while Web only has the focus" {
  tab = open_tab("/")
  tab.click("Loops")
  tab.press_in("Web only", "space")
  tab.press("ctrl+z")
  expect tab.is_disabled("Earlier plate") and not tab.is_checked("Web only")
  tab.press("ctrl+shift+z")
  expect tab.is_checked("Web only")
}
