import vectors { vec2 }
import ./spot { Spot }
import ./stroke { Stroke }
import ./testing/fits {
  Leeway, expect_centered_swings, expect_swings, first_rhythm, fit_of, speeds_of,
}
import ./testing/hands {
  LoopMs, Loops, Pixel, circle, draw, draw_aimlessly, draw_loops, draw_shakily, eight,
}

test "steady circles are shared between a sideways pendulum and an upright one" {
  fit = fit_of(draw(4.0, t => circle(2000.0, 1.5 * t) + vec2(700.0, -300.0)))
  expect speeds_of(fit) == [1500, 1500]
  expect fit.swings.all(swing => swing.size().is_near(2000.0, 15.0))
  expect fit.swings.map(swing => swing.manner()) == [:side_to_side, :up_and_down]
  expect (fit.middle - vec2(5700.0, 4700.0)).length() < 5.0
}

test "the swings are listed from the slowest, whichever leads" {
  fit = fit_of(draw(5.0, t => circle(1500.0, 0.5 * t) + circle(1000.0, 2.0 * t)))
  expect fit.swings.map(swing => swing.hertz.to_fixed(2)) == ["0.50", "2.00"]
  expect fit.beat().is_near(2.0, 0.01)
}

test "swings that never come back into step are still fitted" {
  path = draw(6.0, t => vec2(circle(2500.0, 1.3 * t).x, circle(2500.0, 1.44 * t).y))
  expect fit_of(path).swings.map(swing => swing.hertz.to_fixed(2)) == ["1.30", "1.44"]
}

test "shaky circles are fitted near their true speed and size" {
  fit = fit_of(draw_shakily(each(0..10), each(2.5, 5.0, 12.0), t => circle(2000.0, 1.5 * t)))
  expect fit.beat().is_near(1.5, 0.2)
  expect (fit.swings.map(swing => swing.size()).max() else 0.0).is_near(2000.0, 400.0)
}

test "a shaky figure eight is offered 1 : 2 first" {
  fit = fit_of(draw_shakily(each(0..10), each(5.0, 6.0, 7.0), t => eight(0.9 * t)))
  expect first_rhythm(fit) == "1 : 2"
}

test "a small swing is kept if its speed is its own, and not if it's only a waver" {
  cornered = fit_of(draw(5.0, t => circle(2000.0, 1.5 * t) + circle(300.0, -3.0 * t)))
  expect cornered.swings.map(swing => swing.hertz.to_fixed(2)) == ["1.50", "3.00"]
  wavering = fit_of(draw(5.0, t => circle(2000.0 + 500.0 * (2.5 * t).sin(), 1.5 * t)))
  expect wavering.swings.map(swing => swing.hertz.to_fixed(2)) == ["1.50", "1.50"]
}

// The time along its path of a hand that starts from rest, and coasts to a stop at `end`.
fn eased(seconds: F64, end: F64) -> F64 {
  seconds + 0.3 * (-seconds / 0.3).exp() - 0.25 * ((seconds - end) / 0.25).exp()
}

test "a few circles that start and stop gently are still plain circles" {
  fit = fit_of(draw_shakily(each(0..10), 3.0, t => circle(2000.0, 1.6 * eased(t, 3.0))))
  expect fit.swings.map(swing => swing.manner()) == [:side_to_side, :up_and_down]
}

test "three eights that start and stop gently are enough" {
  fit = fit_of(draw(4.0, t => eight(0.9 * eased(t, 4.0))))
  expect first_rhythm(fit) == "1 : 2"
}

test "small, quick loops round a wide orbit are a swing of their own" {
  fit = fit_of(draw(6.0, t => circle(3000.0, 0.5 * t) + circle(500.0, 3.0 * t)))
  expect fit.swings.map(swing => swing.hertz.to_fixed(2)) == ["0.50", "3.00"]
}

test "a stroke that finds its rhythm late is fitted to its end" {
  var stroke = draw_aimlessly(each(0..5), 5.0, 3.0)
  for sample in draw(4.0, t => circle(1200.0, 2.0 * t)).samples { stroke.move_to(sample.spot, 16) }
  expect fit_of(stroke).beat().is_near(2.0, 0.02)
}

test "a dot, a line, an arc, two loops and a tremble have too few loops" {
  stroke = each(
    draw(2.0, _ => vec2(0.0, 0.0)),
    draw(3.0, t => vec2(1000.0 * t, 500.0 * t)),
    draw(3.0, t => vec2(500.0 * t * t, 0.0)),
    draw(3.0, t => circle(3000.0, 0.15 * t)),
    draw(2.0, t => circle(2000.0, t)),
    draw(3.0, t => circle(20.0, 5.0 * t)),
  )
  expect judge(stroke) == :refused(:too_few_loops)
}

test "a long, aimless scribble is too irregular" {
  expect judge(draw_aimlessly(each(0..10), 6.0, 3.0)) == :refused(:too_irregular)
}

test "any stroke gets a verdict, and any fit is made of real numbers" (moves: List<(Spot, u8)>) {
  var stroke = Stroke(Spot { x: 0, y: 0 })
  for _ in 0..4 {
    for (spot, gap) in moves { stroke.move_to(spot, gap) }
  }

  :fitted(fit) = judge(stroke) else return
  expect fit.middle.is_finite()
  expect fit.swings.all(swing => swing.size().is_finite() and 0.0 < swing.hertz <= 8.0)
}

test "any steady loops of up to ten seconds are fitted at their own speed and size" (
  loops: Loops,
  loop_ms: LoopMs,
  pixel: Pixel,
) {
  set_time_limit(2m)
  seconds = F64(loop_ms) / 1000.0
  expect_centered_swings(fit_of(draw_loops(loops, seconds, pixel)), loops.swings(seconds))
}

// The loops take from an eighth of a second to over a minute each.
type Doublings = Int where -30 <= it <= 60

fn seconds_of(tenths: Doublings) -> F64 { F64(2.0).pow(F64(tenths) / 10.0) }

test "three steady loops are never too few, at any pace" (
  loops: Loops,
  pace: Doublings,
  pixel: Pixel,
) {
  set_time_limit(2m)
  expect judge(draw_loops(loops, seconds_of(pace), pixel)) != :refused(:too_few_loops)
}

test "a line, an arc, a tremble and one or two loops are too few, at any pace" (
  pace: Doublings,
  shape: u8,
) {
  set_time_limit(2m)
  seconds = seconds_of(pace)
  stroke = match shape % 6 {
    0 => draw(3.0 * seconds, t => vec2(1000.0, 500.0) * (t / seconds))
    1 => draw(3.0 * seconds, t => circle(3000.0, 0.15 * t / seconds))
    2 => draw(5.0 * seconds, t => circle(60.0, t / seconds))
    3 => draw(3.0 * seconds, t => circle(30.0, 2.0 * t / seconds) + vec2(200.0 * t / seconds, 0.0))
    4 => draw(seconds, t => circle(3500.0, t / seconds))
    else => draw(2.0 * seconds, t => circle(3500.0, t / seconds))
  }

  expect judge(stroke) == :refused(:too_few_loops)
}

test "a small zigzag that dwells on its last pixel at each turn keeps its speed" {
  loops = Loops { pattern: :zigzag, width: 13, more: 50, start: 47 }
  expect fit_of(draw_loops(loops, 2.973, 12)).beat().is_near(1.0 / 2.973, 0.002)
}

test "a frantic zigzag isn't fitted at the wrong speed, or called too few loops" {
  verdict = judge(draw(each(1.3, 4.5), t => vec2(circle(2000.0, 9.0 * t).x, 0.0)))
  expect verdict is :refused(_) and verdict != :refused(:too_few_loops)
}

type QuickTenths = Int where 20 <= it <= 135
type ManyLoops = Int where 3 <= it <= 80

test "quick loops are fitted at their own speed and size, unless a swing is too fast" (
  loops: Loops,
  tenths: QuickTenths,
  count: ManyLoops,
) {
  set_time_limit(2m)
  fastest = F64(tenths) / 10.0
  hertz = fastest / loops.pattern.swings()[1].0
  verdict = judge(draw(F64(count) / hertz, t => loops.at(hertz * t)))
  :fitted(fit) = verdict else {
    expect fastest > 7.8 and verdict != :refused(:too_few_loops)
    return
  }

  // A pointer is heard from too seldom to show all of a quick swing's width.
  expect_swings(fit, loops.swings(1.0 / hertz), leeway: Leeway { size: 0.15 * F64(loops.width) })
}

test "a tremor that's too fast to fit doesn't spoil the loops that it rides on" {
  (seconds, size) = (each(1.0, 4.0, 9.0), each(50.0, 200.0))
  fit = fit_of(
    draw(4.0 * seconds, t => circle(3000.0, t / seconds) + vec2(circle(size, 9.5 * t).x, 0.0))
  )
  expect fit.swings.all(swing => swing.hertz.is_near(1.0 / seconds, 0.02 / seconds))
}

test "small, quick loops round an orbit of ten seconds keep that orbit's speed and size" {
  fit = fit_of(draw(35.0, t => circle(3000.0, t / 10.0) + circle(700.0, 1.5 * t)))
  expect speeds_of(fit) == [100, 1500] and fit.swings[0].size().is_near(3000.0, 150.0)
}

type Curls = Int where 2 <= it <= 20

test "any orbit of up to ten seconds is fitted, however many curls go round it" (
  loop_ms: LoopMs,
  curls: Curls,
  more: u8,
  is_against: Bool,
) {
  set_time_limit(2m)
  seconds = F64(loop_ms) / 1000.0
  hertz = min(F64(curls) / seconds, 5.0)
  stroke = draw((3.0 + F64(more) / 100.0) * seconds, t => {
    circle(3000.0, t / seconds) + circle(800.0, if is_against { -hertz * t } else { hertz * t })
  })

  expect_swings(fit_of(stroke), [(1.0 / seconds, 60.0), (hertz, 16.0)])
}

// How many of forty hands are refused, and how many of the rest are offered 1 : 1 first.
fn tally(stroke_of: fn(Int) -> Stroke) -> (Int, Int) {
  var refused = 0, plain = 0
  for seed in 0..40 {
    match judge(stroke_of(seed)) {
      :refused(_) => refused += 1
      :fitted(fit) => if first_rhythm(fit) == "1 : 1" { plain += 1 }
    }
  }

  (refused, plain)
}

// These were counted before the page looked for two steady swings.
test "the line between aimless scribbles and shaky loops stays where it is" {
  set_time_limit(2m)
  expect [
    tally(seed => draw_shakily(seed, 6.0, t => circle(2500.0, 1.3 * t))),
    tally(seed => draw_shakily(seed, 20.0, t => circle(2500.0, t / 5.0))),
    tally(seed => draw_shakily(seed, 20.0, t => eight(t / 5.0))),
    tally(seed => draw_aimlessly(seed, 3.0, 1.5)),
  ] == [(0, 40), (9, 15), (19, 0), (33, 0)]
}
