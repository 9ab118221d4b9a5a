import vectors { vec2 }
import ./plate { Plate }
import ./spot { mean }
import ./testing/fits { fit_of }
import ./testing/hands { circle, draw, draw_shakily, eight, middle, quick_circles }

const exact = Settings { drift: 0, twist: 0, length: 100 }

fn machine_for(stroke: Stroke, settings: Settings) -> Machine {
  Machine(stroke, fit_of(stroke), settings)
}

test "the line goes on as the hand would have, shrinking to a tenth" {
  machine = machine_for(draw(4.0, t => eight(0.9 * t)), exact)
  line = machine.line()
  expect line.size == 9601
  for i in 0..600 {
    progress = F64(i) / 9600.0
    wanted =
      middle + eight(0.9 * (4.0 + progress * machine.figure.seconds())) * F64(0.1).pow(progress)
    expect (line[i].vector() - wanted).length() < 90.0
  }

  expect (machine_for(quick_circles(), exact).line()[9600].vector() - middle).length()
    .is_near(200.0, 10.0)
}

test "the line leaves the lifted pen at the hand's speed, whatever the rhythm" {
  seed = each(0..6)
  stroke = draw_shakily(seed, 4.8, t => eight(0.9 * t))
  next = draw_shakily(seed, 4.816, t => eight(0.9 * t)).end()
  hand_velocity = (next.vector() - stroke.end().vector()) / 0.016
  for tuning in Plate(stroke).offers {
    machine = machine_for(stroke, Settings { tuning })
    line = machine.line()
    expect line[0] == stroke.end()
    velocity = (line[1].vector() - line[0].vector()) * F64(line.size - 1) / machine.figure.seconds()
    expect (velocity - hand_velocity).length() < 0.25 * 17_000.0

    // The hand's top speed is about 24,000, and the pendulums never jump by much more.
    longest = 1.6 * 24_000.0 * machine.figure.seconds() / F64(line.size)
    for i in 1..line.size { expect line[i].distance_to(line[i - 1]) < longest }
  }
}

test "a hand that slows and wanders off before it lets go doesn't move the figure" {
  var stroke = quick_circles()
  for _ in 0..5 {
    stroke.move_to(Spot { x: stroke.end().x + 60, y: stroke.end().y }, 16)
  }

  line = machine_for(stroke, exact).line()
  expect line[0] == stroke.end()
  expect line[1].x > line[0].x
  expect (mean(line[4800..].map(spot => spot.vector())) - middle).length() < 150.0
}

test "a tidied rhythm closes, and comes back to the same place a little smaller" {
  stroke = draw(5.0, t => circle(1500.0, 1.0 * t) + circle(1000.0, -1.56 * t))
  tuning = Plate(stroke).offers[0]
  expect tuning.rhythm.text() == "2 : 3"
  machine = machine_for(stroke, Settings { ..exact, tuning })
  period = 2.0 / machine.figure.swings[0].hertz / machine.figure.seconds()
  later = machine.reach_at(0.1 + 30.0 * period) / size_at(30.0 * period)
  expect (later - machine.reach_at(0.1)).length() < 0.01
}

test "twist turns the figure clockwise" {
  plain = machine_for(quick_circles(), exact).reach_at(1.0)
  twisted = machine_for(quick_circles(), Settings { ..exact, twist: 90 }).reach_at(1.0)
  expect (twisted - vec2(-plain.y, plain.x)).length() < 0.01
}

test "the arms are joined end to end, each on its orbit, and the last holds the pen" {
  machine = machine_for(draw_shakily(1, 5.0, eight), Settings { length: 100, twist: 120 })
  at = each(0, 40, 2400, 9600)
  [first, second] = machine.arms_at(F64(at) / 9600.0) else panic("there aren't two arms")
  expect second.pivot == first.tip
  expect Spot.nearest(second.tip).distance_to(machine.line()[at]) < 2.5
  for arm in [first, second] {
    nearest = arm.orbit.outline(arm.pivot).map(spot => (spot.vector() - arm.tip).length()).min()
    expect (nearest else 1e9) < 0.06 * arm.orbit.size()
  }
}

test "a pixel's error at the lift doesn't swing a slow web out of its circles" {
  stroke =
    draw(each(30.0, 31.3, 32.7, 33.9), t => (circle(3500.0, t / 10.0) / 15.0).map(F64.round) * 15.0)
  expect machine_for(stroke, exact).line().all(spot => (spot.vector() - middle).length() < 3700.0)
}
