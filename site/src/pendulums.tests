import test_tabs { BrowserTab, css, open_tab, wait }
import ./testing/gestures {
  chosen_ink, chosen_rhythm, finished_circles, manners, numbers, open_copied_link, open_page,
  open_plate, rack, readings, rhythms, scribble, scribble_one_loop, set, set_whole, spots_in,
  strand, whole_web,
}
import ./testing/hands { circle, draw }

with test_tabs

fn number(tab: BrowserTab, selector: Str, name: Str) -> F64 {
  tab.attribute(css(selector), name)?.to_float() else panic("{selector} has no {name}")
}

test "the rack gives each pendulum's manner, speed, size and timing" {
  set_time_limit(2m)
  tab = open_page()

  // The two swings are let go after 3.25 and 7.75 turns. The first starts at its far right, and
  // the second a quarter of a turn past it, so they end a quarter of a turn past it, and on it.
  scribble(tab, 4.0, t => {
    slow = circle(2500.0, 0.8125 * t)
    fast = circle(1000.0, -1.9375 * t - 0.25)
    vec2(slow.x + 0.5 * fast.x, 0.5 * slow.y + fast.y)
  })

  expect manners(tab) == ["Clockwise", "Anticlockwise"]
  (slow, fast) = (readings(tab, 0), readings(tab, 1))
  expect slow[0] == 0.81 and slow[1] == 50.0 and slow[2].is_near(90.0, 4.0)
  expect fast[0].is_near(1.94, 0.011) and fast[1].is_near(20.0, 1.0)
  expect fast[2] <= 6.0 or fast[2] >= 354.0
}

test "anticlockwise circles read 0° and 270°, and their web leaves upwards" {
  tab = open_plate(draw(4.992, t => circle(2500.0, 4.992 - t)))
  tab.click("Finish")
  expect rack(tab) == ["Side to side, 1.00 Hz, 50%, 0°", "Up and down, 1.00 Hz, 50%, 270°"]
  expect rhythms(tab)[1] == "1 : 1"
  first_piece = strand(tab, 0)[1].vector() - strand(tab, 0)[0].vector()
  expect -first_piece.y > 0.98 * first_piece.length()
}

test "an upright zigzag has a sideways pendulum of no size, and half a turn of twist" {
  tab = open_plate(draw(4.992, t => vec2(0.0, circle(2000.0, 2.0 * (t - 4.992)).y)))
  expect rack(tab)[0].starts_with("Side to side, 2.00 Hz, 0%,")
  expect rack(tab)[1..] == ["Up and down, 2.00 Hz, 40%, 90°"]
  expect tab.value("Twist") == "180"
}

test "the nib is at the end of the wet ink, and goes when the plate is finished" {
  tab = open_tab("/")
  tab.type("Progress", "437")
  wet = spots_in(tab.attribute(css("#paper .strand"), "d") else "")
  nib = vec2(number(tab, ".nib", "cx"), number(tab, ".nib", "cy"))
  expect (wet[wet.size - 1].vector() - nib).length() < 100.0
  expect tab.count(css(".linkage .arm")) == 2
  tab.click("Finish")
  expect tab.count(css(".nib")) == 0
}

test "the bobs swing, and less widely as the plate goes on" {
  tab = open_tab("/")
  tab.type("Progress", each("10", "950"))
  share = if tab.value("Progress") == "10" { 0.95 } else { 0.11 }
  tab.click("Play")
  var widest = 0.0
  for _ in 0..30 {
    wait(20ms)
    widest = max(widest, number(tab, ".pendulum-0 .bob", "cx").abs())
  }

  expect widest.is_near(widest_swing * share, widest_swing * share * 0.06)
}

test "the rack is empty for a stroke that was refused" {
  set_time_limit(2m)
  tab = open_page()
  expect tab.count(css(".bob")) == 2
  scribble_one_loop(tab)
  expect tab.count(css(".bob")) == 0 and tab.is_visible("No pendulums were found in this stroke.")
  expect tab.count(css(".rack :is(button, input)")) == 0
}

test "a third pendulum is added last, and any of three can be removed" {
  tab = finished_circles()
  circles = rack(tab)
  expect tab.count(css(".remove")) == 0
  tab.press_in("Add a pendulum", "enter")
  three = rack(tab)
  expect three[..2] == circles and three[2] == "Anticlockwise, 2.00 Hz, 15%, 0°"
  expect rhythms(tab)[..2] == ["As set", "1 : 1 : 2"] and tab.count(css(".add")) == 0
  expect tab.is_focused("Pendulum 3 manner") and tab.count(css(".bob")) == 3

  (index, rhythm) = each((0, "1 : 2"), (1, "1 : 2"), (2, "1 : 1"))
  tab.press_in("Remove pendulum {index + 1}", "enter")
  expect rack(tab) == three[..index] + three[index + 1..] and rhythms(tab)[1] == rhythm
  expect tab.count(css(".remove")) == 0 and tab.is_focused("Add a pendulum")
}

test "a fitted pendulum that's removed stays away after a reload, until Back to my hand" {
  tab = open_plate(
    draw(8.0, t => circle(1250.0, t) + circle(1500.0, 1.5 * t) + circle(1250.0, 2.0 * t))
  )

  three = rack(tab)
  tab.click("Remove pendulum 2")
  for is_reloaded in [false, true] {
    if is_reloaded { tab.reload() }
    expect rack(tab) == [three[0], three[2]] and manners(tab) == ["Clockwise", "Clockwise"]
    expect numbers(tab, "speed") == ["1.00 Hz", "2.00 Hz"]
      and numbers(tab, "size") == ["25%", "25%"]
    expect chosen_rhythm(tab) == "As set" and rhythms(tab)[1] == "1 : 2"
  }

  tab.click("Back to my hand")
  expect rack(tab) == three and rhythms(tab)[1] == "2 : 3 : 4"
}

test "the slowest pendulum has the longest rod, wherever it hangs" {
  tab = finished_circles()
  set(tab, "1 speed", "8")
  expect number(tab, ".pendulum-0 .bob", "cy").is_near(shortest_rod, 30.0)
  expect number(tab, ".pendulum-1 .bob", "cy").is_near(longest_rod, 30.0)
}

test "a reload and a link bring back what was set, and Back to my hand covers it" {
  set_time_limit(2m)
  tab = finished_circles()
  circles = rack(tab)
  expect tab.is_disabled("Back to my hand")
  set_whole(tab, 1, ["Clockwise", "1.00", "50", "0"])
  set_whole(tab, 2, ["Anticlockwise", "2.00", "20", "90"])
  tab.type("Drift", "0")
  tab.type("Twist", "0")
  tab.click("1 : 2")
  tab.click("Aurora")
  triangle = (rack(tab), "1 : 2", whole_web(tab))

  friend = open_copied_link(tab)
  tab.reload()
  for other in [tab, friend] {
    other.click("Finish")
    expect (rack(other), chosen_rhythm(other), whole_web(other)) == triangle
  }

  tab.click("Back to my hand")
  expect rack(tab) == circles and chosen_rhythm(tab) == "As drawn"
  expect (tab.value("Drift"), tab.value("Twist"), chosen_ink(tab)) == ("0", "0", "Aurora")
  expect tab.is_disabled("Back to my hand") and tab.is_focused("Pendulum 1 manner")
  tab.click("Earlier plate")
  expect (rack(tab), chosen_rhythm(tab), whole_web(tab)) == triangle
}

test "a new example starts with its own pendulums" {
  tab = open_tab("/")
  pretzel = rack(tab)
  tab.click("Add a pendulum")
  tab.click("Pretzels")
  expect rack(tab) == pretzel and chosen_rhythm(tab) == "As drawn"
}
