import test_tabs { wait }
import vectors { vec2 }
import ./example { Example }
import ./path
import ./plate { Artwork, Plate }
import ./sliders { Settings }
import ./spot { Spot, Vector, mean }
import ./stroke { Stroke }
import ./testing/fits { expect_swings }
import ./testing/gestures {
  expect_figure, hand_line, open_copied_link, open_page, open_plate, point_at, spots_in, strand,
  swirl,
}
import ./testing/hands {
  LoopMs, Loops, Rest, carry_on, circle, draw, draw_shakily, eight, middle, rested, twitch,
}

fn web_of(plate: Plate) -> List<Vector> { Artwork.of(plate).web.map(spot => spot.vector()) }

fn middle_of(plate: Plate) -> Vector {
  web = web_of(plate)
  mean(web[web.size / 2..])
}

fn expect_same_figure(stroke: Stroke, plain_stroke: Stroke) {
  (plate, plain) = (Plate(stroke), Plate(plain_stroke))
  (:fitted(fit), :fitted(plain_fit)) = (plate.verdict, plain.verdict) else {
    expect plate.verdict == plain.verdict
    return
  }

  expect plate.offers.first()?.rhythm == plain.offers.first()?.rhythm
  expect_swings(fit, plain_fit.swings.map(swing => (swing.hertz, swing.size() / 50.0)))
  expect (middle_of(plate) - middle_of(plain)).length() < 200.0
}

test "no rest before or after any loops changes the figure" (
  loops: Loops,
  loop_ms: LoopMs,
  before: Rest?,
  after: Rest?,
) {
  set_time_limit(2m)
  seconds = F64(loop_ms) / 1000.0
  plain = draw(loops.count() * seconds, t => loops.at(t / seconds))

  // A move that's a good part of a small figure, at the figure's own speed, is more of the figure.
  most = min(5 * loops.width, 100)
  rests = [before, after].map(it => it.map(rest => Rest { ..rest, reach: min(rest.reach, most) }))
  expect_same_figure(rested(plain, rests[0], rests[1]), plain)
}

test "no rest before or after a shaky hand's loops changes the figure" (
  seed: u8,
  before: Rest?,
  after: Rest?,
) {
  set_time_limit(2m)
  plain = draw_shakily(Int(seed), 4.0, t => circle(2500.0, 1.2 * t))
  expect_same_figure(rested(plain, before, after), plain)
}

test "a rest's twitches don't fling the web out of the loops" (loop_ms: LoopMs, rest: Rest) {
  seconds = F64(loop_ms) / 1000.0
  plain = draw(4.0 * seconds, t => circle(2500.0, t / seconds))
  var plate = Plate(rested(plain, none, Rest { ..rest, stirs: max(rest.stirs, 100) }))

  // Drift would stretch the circles toward their corners.
  plate.set(Settings { ..plate.settings, drift: 0 })
  web = web_of(plate)
  expect web.size > 0 and web.all(place => (place - middle).length() < 2800.0)
}

test "the briefest rests don't add swings to a small zigzag" {
  plain = draw(5.9, t => vec2(circle(500.0, t / 1.97).y, 0.0))
  rest = Rest { stir: :trembles, stirs: 10, wait_ms: 10, reach: 3, seed: 0 }
  expect_same_figure(rested(plain, rest, rest), plain)
}

test "a rest is found when the pen moved into place before it, or slipped after it" {
  loops = draw(4.0, t => eight(0.9 * t))
  var plain = Stroke(Spot { x: 5000, y: 4000 }), stroke = Stroke(Spot { x: 5000, y: 4000 })
  for y in 4250..=5000 by 250 {
    plain.move_to(Spot { x: 5000, y }, 16)
    stroke.move_to(Spot { x: 5000, y }, 16)
  }

  twitch(edit stroke, each(0, 20, 500), 40, size: 50)
  carry_on(edit plain, loops)
  carry_on(edit stroke, loops)
  twitch(edit stroke, each(0, 20, 500), 40, size: 50)
  slip = Spot { x: loops.end().x - 300, y: loops.end().y }
  plain.move_to(slip, 16)
  stroke.move_to(slip, 16)
  expect_same_figure(stroke, plain)
}

test "a stroke with no rest is read whole, even if it's small or slow, or turns back" {
  stroke = each(
    each(Example.all).stroke(),
    draw(1.5, t => eight(2.0 * t) / 20.0),
    draw(30.0, t => circle(300.0, t / 10.0)),
    draw(30.0, t => vec2(circle(4500.0, t / 10.0).y, 0.0)),
  )
  expect without_rests(stroke) == stroke
}

test "a pen that never gets more than 1% from one place has only rested" {
  expect without_rests(draw(3.0, t => circle(100.0, 2.0 * t))).samples.size == 1
  expect without_rests(draw(3.0, t => circle(105.0, 2.0 * t))).seconds() > 2.9
  expect without_rests(draw(3.0, t => vec2(80.0, 80.0) * circle(1.0, 2.0 * t).y)).seconds() > 2.9
}

test "rests before, among and after any loops take nothing that's far from them" (
  loops: Loops,
  loop_ms: LoopMs,
  before: Rest?,
  among: Rest?,
  after: Rest?,
) {
  seconds = F64(loop_ms) / 1000.0
  first = draw(1.3 * seconds, t => loops.at(t / seconds))
  second = draw(loops.count() * seconds, t => loops.at(1.3 + t / seconds))
  var stroke = rested(first, before, among)
  carry_on(edit stroke, rested(second, none, after))

  // A rest strays up to 200 from where it began, and its patch may reach as far again.
  places = [first.spots()[0], first.end(), second.end()]

  // In mid-stroke, the one move that gets away from a rest may be left out with it.
  getaway = second.spots().first_where(spot => spot.distance_to(first.end()) > 450.0)
  [kept, drawn] = [without_rests(stroke), stroke].map(it => {
    it.spots()
      .filter(spot => spot != getaway and places.all(place => spot.distance_to(place) > 450.0))
  }) else panic("there aren't two strokes")

  expect kept == drawn
}

const circle_pendulums = [(1.5, 50.0), (1.5, 50.0)]

fn five_circles() -> Stroke { draw(5.0 / 1.5, t => circle(2500.0, 1.5 * t)) }

test "a second of twitches before letting go doesn't shrink the web or move it" with test_tabs {
  set_time_limit(2m)
  tab = open_page()
  swirl(tab, 3.32, t => circle(2500.0, 1.5 * t))
  end = middle + circle(2500.0, 1.5 * 3.32)
  for i in 1..=5 {
    wait(200ms)
    point_at(tab, end + vec2(15.0 * F64(i % 2), 0.0))
  }

  drawn = hand_line(tab)
  tab.pointer_up()
  expect_figure(tab, circle_pendulums, "1 : 1")
  expect hand_line(tab) == drawn
  expect (strand(tab, 0)[0].vector() - end - vec2(15.0, 0.0)).length() < 7.0
}

test "circles outlast a ten-second rest, which is kept in the stroke and in its link"
    with test_tabs {
  var stroke = five_circles()
  twitch(edit stroke, 250, 40, size: 50)
  tab = open_plate(stroke)
  expect_figure(tab, circle_pendulums, "1 : 1")
  expect hand_line(tab) == spots_in(path.smooth(stroke.spots()))

  friend = open_copied_link(tab)
  friend.click("Finish")
  expect hand_line(friend) == hand_line(tab) and strand(friend, 50) == strand(tab, 50)
}

test "a trembling rest before the circles doesn't shrink the web" with test_tabs {
  var stroke = Stroke(five_circles().spots()[0])
  twitch(edit stroke, 75, 40)
  carry_on(edit stroke, five_circles())
  expect_figure(open_plate(stroke), circle_pendulums, "1 : 1")
}

test "eights that rest at their far end are still centered on the crossing" with test_tabs {
  var stroke = draw(4.25 / 0.8, t => eight(0.8 * t))
  twitch(edit stroke, 50, 40)
  expect_figure(open_plate(stroke), [(0.8, 60.0), (1.6, 30.0)], "1 : 2")
}
