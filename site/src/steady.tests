// Two or three swings that are drawn steadily, and wavering hands that mustn't be taken for them.
import math { tau }
import test_tabs
import vectors { vec2 }
import ./rest
import ./spot { Vector, zero }
import ./swing { sum_at }
import ./testing/fits { after_a_move, expect_centered_swings, expect_swings, fit_of }
import ./testing/gestures {
  expect_figure, manners, numbers, open_page, open_plate, rhythms, scribble,
}
import ./testing/hands {
  Moves, Pixel, Share, carry_on, circle, draw, draw_aimlessly, draw_between, twitch,
}

type PairWidth = Int where 10 <= it <= 55

// An ellipse, which goes from an anticlockwise circle through a line to a clockwise circle.
data Shape { roundness: Share, slant: Share }

fn Shape.at(self, width: F64, turns: F64) -> Vector {
  round = circle(50.0 * width, turns)
  flattened = vec2(round.x, round.y * (F64(@roundness) / 50.0 - 1.0))
  flattened.rotate(circle(1.0, F64(@slant) / 100.0))
}

// The swings that each makes in a whole figure.
const pair_rhythms = [
  (2, 3), (3, 4), (3, 5), (10, 13), (5, 7), (5, 8), (4, 7), (1, 2), (4, 9), (1, 3), (1, 6), (1, 12),
]

// With no `other_shape`, the two go the same way round the same ellipse.
data Swings {
  rhythm: u8,
  pace: Share,
  larger_width: PairWidth,
  smaller_share: Share,
  is_slower_larger: Bool,
  shape: Shape,
  other_shape: Shape?,
  starts: (Share, Share),
}

// One swing of a drawing. `start` is in turns.
data Part { hertz: F64, width: F64, shape: Shape, start: F64 }

// The parts run from the slowest, and are all back where they began after `figure_seconds`.
data Drawing { parts: List<Part>, figure_seconds: F64 }

fn Swings.drawing(self) -> Drawing {
  (slow_turns, fast_turns) = pair_rhythms[Int(@rhythm) % pair_rhythms.size]
  ratio = F64(fast_turns) / F64(slow_turns)

  // From ten seconds for the slower swing, up to five a second for the faster.
  slow = 0.1 * (50.0 / ratio).pow(F64(@pace) / 100.0)
  larger = F64(@larger_width)
  smaller = larger * (0.5 + F64(@smaller_share) / 200.0)
  widths = if @is_slower_larger { (larger, smaller) } else { (smaller, larger) }
  other_shape = @other_shape else @shape
  Drawing {
    parts: [
      Part { hertz: slow, width: widths.0, shape: @shape, start: F64(@starts.0) / 100.0 },
      Part {
        hertz: ratio * slow,
        width: widths.1,
        shape: other_shape,
        start: F64(@starts.1) / 100.0,
      },
    ],
    figure_seconds: F64(slow_turns) / slow,
  }
}

fn Drawing.at(self, seconds: F64) -> Vector {
  var place = zero
  for part in @parts {
    place += part.shape.at(part.width, part.hertz * seconds + part.start)
  }

  place
}

fn Drawing.swings(self) -> List<(F64, F64)> { @parts.map(part => (part.hertz, part.width)) }

// Three figures, and this many hundredths more.
fn Drawing.seconds(self, more: u8) -> F64 { (3.0 + F64(more) / 100.0) * @figure_seconds }

fn expect_all_found(drawing: Drawing, more: u8, pixel: Pixel) {
  stroke =
    draw(drawing.seconds(more), t => (drawing.at(t) / F64(pixel)).map(F64.round) * F64(pixel))
  fit = fit_of(stroke)
  expect_centered_swings(fit, drawing.swings())

  // The pendulums go on as the hand would have.
  expect (fit.middle + sum_at(fit.swings, 0.0) - stroke.end().vector()).length() < 300.0

  // Each bob is within 10° of its own place too, unless the pen ended so slowly as to be resting.
  if rest.seconds_left_at_end(stroke) > 0.0 { return }
  lift = (drawing.seconds(more) / 0.016).round() * 0.016
  for i, part in drawing.parts {
    place = part.shape.at(part.width, part.hertz * lift + part.start)
    expect (fit.swings[i].start - place).length() < 0.175 * 50.0 * part.width
  }
}

fn expect_to_outlast(moves: Moves, drawing: Drawing, more: u8) {
  fit = fit_of(draw_between(moves, drawing.seconds(more), t => drawing.at(t)))
  expect_centered_swings(fit, drawing.swings(), leeway: after_a_move)
}

test "any two large, steady swings are both pendulums" (swings: Swings, more: u8, pixel: Pixel) {
  set_time_limit(3m)
  expect_all_found(swings.drawing(), more, pixel)
}

test "any two large, steady swings outlast any straight moves" (
  swings: Swings,
  more: u8,
  moves: Moves,
) {
  set_time_limit(5m)
  expect_to_outlast(moves, swings.drawing(), more)
}

// The swings that each of three makes in a whole figure, from 1.3 times the last to twelve times
// the first.
const triple_rhythms = [
  (2, 3, 4), (2, 3, 5), (1, 2, 3), (3, 4, 6), (3, 5, 7), (4, 6, 9), (10, 13, 17), (1, 2, 4),
  (1, 3, 9), (1, 2, 12), (1, 9, 12), (2, 3, 24), (3, 4, 33),
]

type TripleWidth = Int where 10 <= it <= 33

// With no shape of its own, a swing goes the same way round the same ellipse as the others.
data Member { share: Share, shape: Shape?, start: Share }
data Triple { rhythm: u8, pace: Share, width: TripleWidth, shape: Shape, members: [Member; 3] }

fn Triple.drawing(self) -> Drawing {
  (slowest, second, fastest) = triple_rhythms[Int(@rhythm) % triple_rhythms.size]
  slow = 0.1 * (50.0 * F64(slowest) / F64(fastest)).pow(F64(@pace) / 100.0)
  parts = List.filled_by(3, i => Part {
    hertz: slow * F64([slowest, second, fastest][i]) / F64(slowest),
    width: F64(@width) * (1.0 - F64(@members[i].share) / 200.0),
    shape: @members[i].shape else @shape,
    start: F64(@members[i].start) / 100.0,
  })

  Drawing { parts, figure_seconds: F64(slowest) / slow }
}

test "any three large, steady swings are all pendulums" (triple: Triple, more: u8, pixel: Pixel) {
  set_time_limit(5m)
  expect_all_found(triple.drawing(), more, pixel)
}

test "any three large, steady swings outlast any straight moves" (
  triple: Triple,
  more: u8,
  moves: Moves,
) {
  set_time_limit(5m)
  expect_to_outlast(moves, triple.drawing(), more)
}

test "two slow swings that all but cancel at the end outlast a short move from a third" {
  set_time_limit(2m)
  (lead, heading) = (each(-0.03, 0.0, 0.03), each(0.25, 0.75))
  fit = fit_of(draw(66.0, t => {
    looped = min(t - 64.0, 0.0) + 4.0
    circle(650.0, 0.141 * looped + lead)
      - circle(620.0, 0.188 * looped)
      + circle(1230.0, 0.893 * looped)
      + circle(270.0, heading) * max(t - 64.0, 0.0)
  }))

  expect_swings(fit, [(0.141, 13.0), (0.188, 12.4), (0.893, 24.6)])
}

test "a slow swing that looks small at first isn't lost beside one that's fifteen times as fast" {
  start = F64(each(0..8)) / 16.0
  fit = fit_of(
    draw(32.0, t => vec2(circle(560.0, 0.109 * t + start).x + circle(1120.0, 1.635 * t).x, 0.0))
  )
  expect_swings(fit, [(0.109, 11.2), (1.635, 22.4)])
}

test "a wide, slow swing isn't lost beside one that's ten times as fast" {
  fit = fit_of(draw(7.5, t => circle(1500.0, 0.4 * t) + circle(2000.0, -4.0 * t)))
  expect_swings(fit, [(0.4, 30.0), (4.0, 40.0)])
}

test "two swings along one line keep their beat, though they all but stop the pen in each figure" {
  fit = fit_of(draw(13.5, t => vec2(circle(1150.0, 0.75 * t).x - circle(580.0, 1.25 * t).x, 0.0)))
  expect_swings(fit, [(0.75, 23.0), (1.25, 11.6)])
}

fn nested(seconds: F64) -> Vector { circle(2000.0, seconds) + circle(1500.0, 1.5 * seconds) }

test "loops within loops keep both swings after a move, a rest, a scribble or a journey" {
  set_time_limit(2m)
  var rested = draw(8.0, nested), late = draw_aimlessly(1, 5.0, 3.0)
  twitch(edit rested, 50, 40)
  carry_on(edit late, draw(6.0, nested))
  stroke = each(
    rested,
    late,
    draw(6.8, t => nested(max(t - 0.8, 0.0)) * min(t / 0.8, 1.0)),
    draw(6.8, t => nested(min(t, 6.0)) * min((6.8 - t) / 0.8, 1.0)),
    draw(8.0, t => nested(t) + vec2(600.0 * t, 0.0)),
    draw(8.0, t => nested(t + 0.02 * (2.0 * t).sin()) * (1.0 + 0.04 * (1.3 * t).sin())),
  )

  expect_swings(fit_of(stroke), [(1.0, 40.0), (1.5, 30.0)])
}

test "loops within loops keep both swings beside a third" {
  fit = fit_of(draw(8.0, t => nested(t) + circle(700.0, -3.5 * t)))
  expect_swings(fit, [(1.0, 40.0), (1.5, 30.0), (3.5, 14.0)])
}

test "loops within loops that give way to plain circles are fitted to those" {
  fit = fit_of(draw(16.0, t => if t < 8.0 { nested(t) } else { circle(3500.0, t) }))
  expect_swings(fit, [(1.0, 70.0), (1.0, 70.0)])
}

type Tenths = Int where 3 <= it <= 25

test "a spiral is never taken for two swings" (tenths: Tenths, more: Share, start: Share) {
  set_time_limit(2m)
  hertz = F64(tenths) / 10.0
  seconds = (4.0 + F64(more) / 10.0) / hertz
  first = 1000.0 + 30.0 * F64(start)
  fit = fit_of(draw(seconds, t => circle(first + (2500.0 - first) * t / seconds, hertz * t)))
  expect fit.swings.all(swing => swing.hertz.is_near(hertz, 0.02 * hertz))
}

test "a big loop with a small one inside it is two pendulums at 2 : 3" with test_tabs {
  set_time_limit(2m)
  tab = open_page()
  scribble(tab, 8.0, t => circle(2000.0, t) + circle(1500.0, 1.5 * t))
  expect_figure(tab, [(1.0, 40.0), (1.5, 30.0)], "2 : 3")
  expect manners(tab) == ["Clockwise", "Clockwise"]
}

test "two clockwise circles at 3 : 4 are both pendulums" with test_tabs {
  tab = open_plate(draw(10.0, t => circle(2000.0, 0.9 * t) + circle(1200.0, 1.2 * t)))
  expect_figure(tab, [(0.9, 40.0), (1.2, 24.0)], "3 : 4")
  expect manners(tab) == ["Clockwise", "Clockwise"]
}

test "two anticlockwise circles at 3 : 5 are both pendulums, though the faster is the larger"
    with test_tabs {
  tab = open_plate(draw(15.0, t => circle(1500.0, -0.6 * t) + circle(2000.0, -t)))
  expect_figure(tab, [(0.6, 30.0), (1.0, 40.0)], "3 : 5")
  expect manners(tab) == ["Anticlockwise", "Anticlockwise"]
}

test "three clockwise circles at 2 : 3 : 4 are all pendulums" with test_tabs {
  tab = open_plate(
    draw(8.0, t => circle(1250.0, t) + circle(1500.0, 1.5 * t) + circle(1250.0, 2.0 * t))
  )

  expect_figure(tab, [(1.0, 25.0), (1.5, 30.0), (2.0, 25.0)], "2 : 3 : 4")
  expect manners(tab) == ["Clockwise", "Clockwise", "Clockwise"]
}

test "three level swings at 2 : 3 : 5 are all pendulums" with test_tabs {
  tab = open_plate(draw(8.0, t => {
    vec2((circle(1150.0, t) + circle(1000.0, 1.5 * t) + circle(1150.0, 2.5 * t)).x, 0.0)
  }))

  expect_figure(tab, [(1.0, 23.0), (1.5, 20.0), (2.5, 23.0)], "2 : 3 : 5")
  expect manners(tab) == ["Side to side", "Side to side", "Side to side"]
}

test "circles that swell and shrink by a tenth are still plain circles" with test_tabs {
  tab = open_plate(draw(8.0, t => circle(2500.0 + 250.0 * (tau * t / 2.0).sin(), t)))
  expect_figure(tab, [(1.0, 50.0), (1.0, 50.0)], "1 : 1")
}

test "a spiral is still plain circles" with test_tabs {
  tab = open_plate(draw(6.0, t => circle(1000.0 + 250.0 * t, 1.5 * t)))
  expect numbers(tab, "speed") == ["1.50 Hz", "1.50 Hz"]
  expect rhythms(tab)[1] == "1 : 1"
}
