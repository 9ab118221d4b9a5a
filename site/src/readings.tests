// Setting the pendulums on the page.
import test_tabs { BrowserTab, css, open_tab }
import vectors { vec2 }
import ./spot { Spot, Vector, mean }
import ./testing/gestures {
  chosen_rhythm, finished_circles, hand_line, headline, link_to, manners, numbers, open_plate, rack,
  readings, rhythms, set, set_manner, strand, whole_web,
}
import ./testing/hands { circle, draw, middle, steady_circles }

with test_tabs

fn hint(tab: BrowserTab) -> Text { tab.texts(css(".hint")).join("") }

test "setting a speed changes no other reading, and redraws the finished web from the lift" {
  tab = finished_circles()
  expect rack(tab) == ["Side to side, 1.00 Hz, 50%, 0°", "Up and down, 1.00 Hz, 50%, 90°"]
  expect hint(tab) == "Drag or type a number to set it."
  (hand, before) = (hand_line(tab), strand(tab, 20))
  set(tab, "2 speed", "1.50")
  expect rack(tab) == ["Side to side, 1.00 Hz, 50%, 0°", "Up and down, 1.50 Hz, 50%, 90°"]
  expect headline(tab) == "The plate is finished." and strand(tab, 20) != before
  expect chosen_rhythm(tab) == "As set" and rhythms(tab)[1] == "2 : 3"
  expect hand_line(tab) == hand and strand(tab, 0)[0] == hand.last()
  core = strand(tab, 62) + strand(tab, 63)
  expect (mean(core.map(spot => spot.vector())) - middle).length() < 200.0
}

test "a faster pendulum stays first, where the rhythms and the drift find it" {
  tab = finished_circles()
  set(tab, "1 speed", "1.50")
  set(tab, "2 speed", "1.00")
  expect manners(tab) == ["Side to side", "Up and down"]
  expect rhythms(tab) == ["As set", "3 : 2", "4 : 3", "5 : 3", "7 : 5"]
  tab.click("3 : 2")
  tab.type("Twist", "0")
  tab.type("Drift", "0")
  steady = whole_web(tab)
  tab.type("Drift", "100")
  drifting = whole_web(tab)
  expect drifting.map(spot => spot.x) != steady.map(spot => spot.x)
  expect drifting.map(spot => spot.y) == steady.map(spot => spot.y)
}

test "a size keeps the rhythm, and a speed chooses As set" {
  tab = finished_circles()
  set(tab, "1 speed", "1.00")
  set(tab, "2 speed", "1.45")
  tab.click("2 : 3")
  expect numbers(tab, "speed") == ["0.98 Hz", "1.48 Hz"]
  set(tab, "1 size", "30")
  expect numbers(tab, "size") == ["30%", "50%"] and chosen_rhythm(tab) == "2 : 3"
  expect numbers(tab, "speed") == ["0.98 Hz", "1.48 Hz"]
  set(tab, "1 speed", "0.74")
  expect numbers(tab, "speed") == ["0.74 Hz", "1.48 Hz"]
  expect chosen_rhythm(tab) == "As set" and rhythms(tab)[1] == "1 : 2"
}

test "two circles that go opposite ways make a triangle, in whatever order they're set" {
  tab = finished_circles()
  var steps: List<(Int, Str, Str)> = [
    (1, "manner", "Clockwise"), (1, "speed", "1.00"), (1, "size", "50"), (1, "timing", "0"),
    (2, "manner", "Anticlockwise"), (2, "speed", "2.00"), (2, "size", "20"), (2, "timing", "90"),
  ]

  if each(false, true) { steps.reverse() }
  for (number, name, text) in steps {
    if name == "manner" { set_manner(tab, number, text) } else { set(tab, "{number} {name}", text) }
  }

  expect rack(tab) == ["Clockwise, 1.00 Hz, 50%, 0°", "Anticlockwise, 2.00 Hz, 20%, 90°"]
  tab.type("Drift", "0")
  tab.type("Twist", "0")

  // Early and late, it reaches 7 toward each corner for every 3 toward the middle of a side.
  for index in [2, 60] {
    places = strand(tab, index).map(spot => spot.vector() - middle)
    reaches = List.filled_by(6, sixth => {
      toward = circle(1.0, 0.25 + F64(sixth) / 6.0)
      places
          .filter(place => place.dot(toward) > 0.998 * place.length())
          .map(place => place.length())
          .max()
        else 0.0
    })

    for corner in [0, 2, 4] {
      expect (reaches[corner] / reaches[corner + 1]).is_near(7.0 / 3.0, 0.1)
    }
  }
}

test "what can't be set leaves the plate and the address alone, and the page gives the range" {
  tab = finished_circles()
  (shown, address, web) = (rack(tab), tab.address(), strand(tab, 20))
  for (field, text, range) in [
    ("1 speed", "0", "0.10 Hz to 8.00 Hz"),
    ("1 size", "0", "1% to 100%"),
    ("1 speed", "8.01", "0.10 Hz to 8.00 Hz"),
    ("2 size", "101", "1% to 100%"),
    ("2 speed", "1.234", "0.10 Hz to 8.00 Hz"),
    ("1 timing", "360", "0° to 359°"),
    ("2 speed", "fast", "0.10 Hz to 8.00 Hz"),
  ] {
    set(tab, field, text)
    expect hint(tab).contains(range)
    expect (rack(tab), tab.address(), strand(tab, 20)) == (shown, address, web)
    expect chosen_rhythm(tab) == "As drawn"
  }

  set(tab, "1 size", "30")
  expect hint(tab).starts_with("Drag or type")
}

test "typing or choosing what's already shown sets it, and only passing through doesn't" {
  tab = open_plate(draw(5.0, t => circle(2000.0, t) * vec2(1.0, 0.5) + circle(900.0, -2.3 * t)))
  tab.click("Finish")
  shown = rack(tab)
  tab.focus("Pendulum 1 speed")
  for key in ["enter", "tab", "tab"] { tab.press(key) }
  expect chosen_rhythm(tab) == "As drawn"
  set(tab, "1 speed", "1.00 Hz")
  expect chosen_rhythm(tab) == "As set"
  oval = strand(tab, 20)
  set_manner(tab, 1, "Clockwise")
  expect rack(tab) == shown and strand(tab, 20) != oval
}

test "what's typed counts on leaving the field, Escape takes it back, and the arrows step" {
  tab = finished_circles()
  tab.type("Pendulum 1 size", "3")
  tab.press("escape")
  tab.type("Pendulum 1 timing", "358")
  expect numbers(tab, "size") == ["50%", "50%"] and chosen_rhythm(tab) == "As drawn"
  tab.press("tab")
  expect chosen_rhythm(tab) == "As set"
  tab.press_in("Pendulum 1 timing", "shift+up")
  tab.press_in("Pendulum 1 size", "shift+down")
  tab.press_in("Pendulum 1 speed", "up")
  expect rack(tab)[0] == "Side to side, 1.01 Hz, 40%, 359°"
}

test "a number that's half typed isn't set on the next plate" {
  tab = finished_circles()
  tab.type("Pendulum 1 size", "3")
  tab.visit(link_to(steady_circles(), ink: :aurora))
  tab.focus("Drift")
  expect numbers(tab, "size") == ["50%", "50%"] and chosen_rhythm(tab) == "As drawn"
}

test "the web, the bobs and the arms follow a drag, and playback keeps its place" {
  set_time_limit(2m)
  tab = open_plate(steady_circles())
  tab.type("Progress", "437")
  field = "Pendulum 2 size"
  tab.point_at(field, 30.0, 10.0)
  tab.pointer_down()
  var seen = Set<(Text?, Text?, Text?)>()
  for (x, size) in [(28.0, "50%"), (10.0, "40%"), (-30.0, "20%"), (-300.0, "1%"), (50.0, "60%")] {
    tab.point_at(field, x, 10.0)
    expect tab.value(field) == size and tab.value("Progress") == "437"
    seen.add(
      (
        tab.attribute(css("#paper .strand"), "d"),
        tab.attribute(css(".rack .pendulum-1 .bob"), "cx"),
        tab.attribute(css(".linkage .pendulum-1 .arm"), "y2"),
      )
    )
  }

  tab.pointer_up()
  tab.point_at(field, 5.0, 10.0)
  expect tab.value(field) == "60%" and not tab.is_focused(field) and seen.size == 5

  // A click selects the number, so that typing replaces it.
  tab.click(field)
  for key in ["7", "enter"] { tab.press(key) }
  expect tab.value(field) == "7%"
}

test "a dragged speed or timing stops at the end of its range, and doesn't go round" {
  set_time_limit(2m)
  tab = finished_circles()
  for (field, first, stops) in [
    ("Pendulum 1 speed", "1.00 Hz", [(50.0, "1.50 Hz"), (-200.0, "0.10 Hz")]),
    ("Pendulum 2 timing", "90°", [(45.0, "135°"), (-100.0, "0°")]),
  ] {
    expect tab.value(field) == first
    tab.point_at(field, 30.0, 10.0)
    tab.pointer_down()
    for (pixels, text) in stops {
      tab.point_at(field, 30.0 + pixels, 10.0)
      expect tab.value(field) == text
    }

    tab.pointer_up()
  }
}

test "a fitted size that's out of range is kept, though it can't be typed" {
  tab = open_plate(draw(4.992, t => circle(6500.0, t - 4.992 + 0.625)))
  expect numbers(tab, "size") == ["130%", "130%"] and numbers(tab, "timing") == ["225°", "315°"]
  set(tab, "1 timing", "0")
  expect numbers(tab, "size") == ["130%", "130%"]
  (shown, address) = (rack(tab), tab.address())
  set(tab, "2 size", "130")
  expect hint(tab) == "Size goes from 1% to 100%, in whole numbers."
  expect (rack(tab), tab.address()) == (shown, address)
  tab.reload()
  expect numbers(tab, "size") == ["130%", "130%"] and numbers(tab, "timing") == ["0°", "315°"]
}

test "a press that opens a menu doesn't leave a number held" {
  set_time_limit(2m)
  tab = finished_circles()
  tab.point_at("Pendulum 1 size", 30.0, 10.0)
  tab.pointer_down()
  tab.fire_event("Pendulum 1 size", "contextmenu")
  tab.point_at("Pendulum 1 size", 10.0, 10.0)
  expect tab.value("Pendulum 1 size") == "50%"
}

// A timing is right within 10°, either way round.
fn is_about(degrees: F64, wanted: F64) -> Bool {
  (degrees - wanted + 10.0).floor_mod(360.0) <= 20.0
}

fn expect_timings(tab: BrowserTab, timings: [F64]) {
  expect manners(tab) == ["Clockwise", "Anticlockwise"]
  for index, timing in timings { expect is_about(readings(tab, index)[2], timing) }
}

// How far the spots get from the line that these others are on, on average.
fn distance_from(spots: [Spot], line: [Spot]) -> F64 {
  spots.sum(spot => line.map(other => spot.distance_to(other)).min() else 0.0) / F64(spots.size)
}

test "two circles read how far they had gone from their far right" {
  turns = each(0.0, 0.25)
  tab = open_plate(draw(6.0, t => circle(2000.0, t + turns) + circle(1500.0, -1.5 * t - turns)))
  expect_timings(tab, [360.0 * turns, 360.0 * turns])
}

test "choosing the manners that Petals reads leaves its web on the scribble" {
  tab = open_tab("/")
  tab.click("Petals")
  tab.click("Finish")
  expect_timings(tab, [100.0, 329.0])
  shown = rack(tab)
  set_manner(tab, 1, "Clockwise")
  set_manner(tab, 2, "Anticlockwise")
  expect rack(tab) == shown
  expect distance_from(strand(tab, 0), hand_line(tab)) < 200.0
}

// Where the first pendulum's bob is at the lift, on the paper.
fn first_bob(tab: BrowserTab) -> Vector {
  tab.type("Progress", "0")
  [x1, y1, x2, y2] = ["x1", "y1", "x2", "y2"].map(name => {
    tab.attribute(css(".linkage .pendulum-0 .arm"), name)?.to_float() else panic("no {name}")
  }) else panic("an arm has two ends")

  vec2(x2 - x1, y2 - y1)
}

test "an upright ellipse is timed from its far right too, whether it's read or set" {
  tab = open_plate(draw(4.992, t => {
    circle(1000.0, t - 4.992) * vec2(1.0, 2.0) + circle(1200.0, -2.0 * (t - 4.992))
  }))

  tab.click("Finish")
  expect_timings(tab, [0.0, 0.0])
  before = strand(tab, 1)
  set(tab, "1 timing", "0")
  expect distance_from(strand(tab, 1), before) < 50.0
  expect (first_bob(tab) - vec2(1000.0, 0.0)).length() < 30.0
  set(tab, "1 timing", "90")
  expect (first_bob(tab) - vec2(0.0, 2000.0)).length() < 30.0
}
