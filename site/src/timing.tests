// A pendulum's timing says where its bob is at the lift.
import test_tabs { BrowserTab, css, open_tab }
import vectors { vec2 }
import ./setup { Change, Degrees, Percent, adjusted, as_fitted, readings_of }
import ./spot { Spot, Vector }
import ./swing { Swing }
import ./testing/gestures {
  hand_line, manners, open_plate, rack, readings, set, set_manner, strand,
}
import ./testing/hands { circle, draw, middle }
import ./verdict { Fit }

// A timing is right within 10°, either way round.
fn is_about(degrees: F64, wanted: F64) -> Bool {
  (degrees - wanted + 10.0).floor_mod(360.0) <= 20.0
}

fn expect_timings(tab: BrowserTab, timings: [F64]) {
  expect manners(tab) == ["Clockwise", "Anticlockwise"]
  for index, timing in timings { expect is_about(readings(tab, index)[2], timing) }
}

// How far the spots get from the line that these others are on, on average.
fn distance_from(spots: [Spot], line: [Spot]) -> F64 {
  spots.sum(spot => line.map(other => spot.distance_to(other)).min() else 0.0) / F64(spots.size)
}

test "two circles read how far they had gone from their far right" with test_tabs {
  turns = each(0.0, 0.25)
  tab = open_plate(draw(6.0, t => circle(2000.0, t + turns) + circle(1500.0, -1.5 * t - turns)))
  expect_timings(tab, [360.0 * turns, 360.0 * turns])
}

test "choosing the manners that Petals reads leaves its web on the scribble" with test_tabs {
  tab = open_tab("/")
  tab.click("Petals")
  tab.click("Finish")
  expect_timings(tab, [100.0, 329.0])
  shown = rack(tab)
  set_manner(tab, 1, "Clockwise")
  set_manner(tab, 2, "Anticlockwise")
  expect rack(tab) == shown
  expect distance_from(strand(tab, 0), hand_line(tab)) < 200.0
}

// Where the first pendulum's bob is at the lift, on the paper.
fn first_bob(tab: BrowserTab) -> Vector {
  tab.type("Progress", "0")
  [x1, y1, x2, y2] = ["x1", "y1", "x2", "y2"].map(name => {
    tab.attribute(css(".linkage .pendulum-0 .arm"), name)?.to_float() else panic("no {name}")
  }) else panic("an arm has two ends")

  vec2(x2 - x1, y2 - y1)
}

test "an upright ellipse is timed from its far right too, whether it's read or set" with test_tabs {
  tab = open_plate(draw(4.992, t => {
    circle(1000.0, t - 4.992) * vec2(1.0, 2.0) + circle(1200.0, -2.0 * (t - 4.992))
  }))

  tab.click("Finish")
  expect_timings(tab, [0.0, 0.0])
  before = strand(tab, 1)
  set(tab, "1 timing", "0")
  expect distance_from(strand(tab, 1), before) < 50.0
  expect (first_bob(tab) - vec2(1000.0, 0.0)).length() < 30.0
  set(tab, "1 timing", "90")
  expect (first_bob(tab) - vec2(0.0, 2000.0)).length() < 30.0
}

// From just too round to read as a line, up to a circle.
type Roundness = Int where 21 <= it <= 100

data Ellipse { size: Percent, roundness: Roundness, slant: Degrees, is_clockwise: Bool }

fn Ellipse.swing(self) -> Swing {
  long = circle(50.0 * F64(@size), F64(@slant) / 360.0)
  short = vec2(-long.y, long.x) * F64(@roundness) / 100.0
  Swing { hertz: 1.0, start: long, quarter: if @is_clockwise { short } else { -short } }
}

test "any round pendulum was at its far right as long ago as it reads, whatever has been set" (
  ellipse: Ellipse,
  lift: Degrees,
  changes: List<Change>,
) {
  swing = ellipse.swing().wound_on(F64(lift) / 360.0)
  fit = Fit { swings: [swing, swing], middle }
  var pendulums = as_fitted(fit)
  for change in [Change.speed(100)] + changes {
    pendulums = adjusted(pendulums, fit, :change(0, change)) else panic("there's no pendulum")
    reading = readings_of(pendulums, fit)[0]
    if reading.manner is :side_to_side | :up_and_down { continue }
    swinging = pendulums[0].swing(fit)
    across = List.filled_by(360, ago => swinging.at(-F64(ago) / 360.0 / swinging.hertz).x)
    far_right = across.find(across.max() else 0.0) else panic("it has no far right")
    expect (far_right - reading.timing + 1).floor_mod(360) <= 2
  }
}
