// Strokes that do something else before their loops, or after them.
import test_tabs
import vectors { vec2 }
import ./fit { judge }
import ./spot { Vector, zero }
import ./stroke { Stroke }
import ./swing { sum_at }
import ./testing/gestures { expect_figure, open_plate }
import ./testing/hands { LoopMs, Loops, Trip, circle, draw, draw_between, eight, middle }
import ./verdict { Fit }

fn fit_of(stroke: Stroke) -> Fit {
  :fitted(fit) = judge(stroke) else panic("the stroke was refused")
  fit
}

test "circles that begin with a move out from their middle keep their speed and size" {
  fit = fit_of(draw(4.4, t => {
    if t < 0.8 { vec2(2500.0 * t, 0.0) } else { circle(2000.0, (t - 0.8) / 0.6) }
  }))

  expect fit.swings.size == 2
  for swing in fit.swings {
    expect swing.size().is_near(2000.0, 150.0) and swing.hertz.is_near(1.667, 0.033)
  }
}

type Percent = Int where 0 <= it <= 100

// A straight move of up to the figure's width, which takes up to two loops' time, and is no faster
// than the loops.
data Stray { heading: Percent, length: Percent, slowness: Percent }

fn Stray.share(self) -> F64 { 0.25 + 0.0075 * F64(@length) }

fn Stray.turns(self) -> F64 { @share() / 3.0 * (1.0 + 0.05 * F64(@slowness)) }

// How far from the loops the pen is, this many loops' time away from them.
fn Stray.offset(self, loops: Loops, turns: F64) -> Vector {
  circle(2.0 * loops.radius() * @share(), F64(@heading) / 100.0) * max(turns, 0.0) / @turns()
}

// A move that runs along the loops is partly read as more of them.
fn expect_loops(fit: Fit, loops: Loops, seconds_each: F64) {
  expect fit.swings.size == 2 and (fit.middle - middle).length() < 200.0
  for i, (swings, share) in loops.pattern.swings() {
    expect fit.swings[i].hertz.is_near(swings / seconds_each, 0.04 * swings / seconds_each)
    expect fit.swings[i].size().is_near(share * loops.radius(), 250.0)
  }
}

test "no straight move into any loops or out of them changes their pendulums" (
  loops: Loops,
  loop_ms: LoopMs,
  before: Stray?,
  after: Stray?,
) {
  set_time_limit(2m)
  seconds = F64(loop_ms) / 1000.0
  (lead, count) = (before?.turns() else 0.0, loops.count() + 1.0)
  stroke = draw((lead + count + (after?.turns() else 0.0)) * seconds, t => {
    turns = t / seconds - lead
    loops.at(turns.clamp(0.0, count))
      + (before?.offset(loops, -turns) else zero)
      + (after?.offset(loops, turns - count) else zero)
  })

  expect_loops(fit_of(stroke), loops, seconds)
}

test "nor does a move of any length and speed" (
  loops: Loops,
  loop_ms: LoopMs,
  trips: (Trip?, Trip?),
) {
  set_time_limit(2m)
  seconds = F64(loop_ms) / 1000.0
  stroke = draw_between(trips, loops.count() * seconds, t => loops.at(t / seconds))
  expect_loops(fit_of(stroke), loops, seconds)
}

test "a hand that coasts to a stop keeps its circles, and the pendulums start from that stop" {
  (seconds, coast) = (each(0.6, 4.0), each(0.2, 0.4))
  stroke = draw(5.0 * seconds, t => {
    circle(2000.0, t / seconds - coast * ((t / seconds - 5.0) / coast).exp())
  })

  fit = fit_of(stroke)
  expect fit.swings.all(swing => swing.size().is_near(2000.0, 150.0))
  expect (fit.middle + sum_at(fit.swings, 0.0) - stroke.end().vector()).length() < 200.0
}

test "a hand that goes on to other loops is fitted to those" {
  fit = fit_of(draw(12.0, t => circle(1000.0, t) + vec2(700.0 * max(t - 7.0, 0.0), 0.0)))
  expect fit.middle.x > middle.x + 2000.0
}

test "small eights outlast a drag to the corner, or a long move into them" with test_tabs {
  corner = vec2(4200.0, 4200.0)
  stroke = each(
    draw(4.333, t => eight(1.5 * min(t, 3.333)) / 3.0 + corner * max(t - 3.333, 0.0)),
    draw(3.867, t => eight(1.5 * max(t - 1.2, 0.0)) / 3.0 - corner * max(1.0 - t / 1.2, 0.0)),
  )

  expect_figure(open_plate(stroke), [(1.5, 20.0), (3.0, 10.0)], "1 : 2")
}

test "loops within loops outlast a short, slow drag" with test_tabs {
  stroke = draw(10.0, t => {
    looped = min(t - 8.0, 0.0)
    circle(2500.0, 1.2 * looped + 0.625)
      + circle(2500.0, 1.8 * looped)
      + vec2(0.0, 500.0) * max(t - 8.0, 0.0)
  })

  expect_figure(open_plate(stroke), [(1.2, 50.0), (1.8, 50.0)], "2 : 3")
}

test "a slow swing isn't cut away as a move, beside one that's thirty times as fast" {
  fit = fit_of(draw(29.17, t => {
    vec2(0.0, circle(1500.0, 0.12 * t + 0.125).y + circle(1500.0, 3.6 * t + 0.625).y)
  }))

  expect fit.swings.map(swing => swing.hertz.to_fixed(2)) == ["0.12", "3.60"]
  expect fit.swings.all(swing => swing.size().is_near(1500.0, 150.0))
}
