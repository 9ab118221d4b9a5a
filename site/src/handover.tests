// Where the pendulums take the pen over. The web's first spot is proved to be the lift, but it's
// put there, so only the spots that follow can show a jump.
import math { tau }
import vectors { vec2 }
import ./machine { Machine }
import ./plate { Artwork, Plate }
import ./setup { Degrees, Hundredths, Percent }
import ./sliders { Drift, Length, Settings, Twist }
import ./spot { Spot, Vector, zero }
import ./stroke { Stroke }
import ./swing { Manner, sum_at }
import ./testing/hands {
  LoopMs, Loops, Move, Moves, Pattern, Pixel, Rest, adjusted_plate, circle, draw, draw_between,
  draw_loops, draw_shakily, middle, rested, steady_circles,
}

type Skid = Int where -400 <= it <= 400

// The hand may rest after its loops, and the pen may then skid as it's lifted.
data Ending { rest: Rest?, skid: (Skid, Skid)? }

fn Ending.after(self, loops: Stroke) -> Stroke {
  var stroke = rested(loops, none, @rest)
  if @skid is some((x, y)) {
    stroke.move_to(Spot { x: stroke.end().x + x, y: stroke.end().y + y }, 16)
  }

  stroke
}

// No step of the ending is longer than this.
fn Ending.longest_step(self) -> F64 {
  (x, y) = @skid else (0, 0)
  2.0 * F64(@rest?.reach else 0) + F64(x).hypot(F64(y))
}

data Sliders { length: Length, drift: Drift, twist: Twist }

// One machine for the speeds as they were drawn, and one for each rhythm.
fn machines(stroke: Stroke, sliders: Sliders) -> List<Machine> {
  plate = Plate(stroke)
  :fitted(fit) = plate.verdict else return []
  Sliders { length, drift, twist } = sliders
  plate.choices().map(choice => {
    Machine(stroke, fit, Settings { tuning: choice.tuning, length, drift, twist })
  })
}

fn pieces(line: [Spot]) -> List<Vector> {
  List.filled_by(line.size - 1, i => line[i + 1].vector() - line[i].vector())
}

fn longest(pieces: [Vector]) -> F64 { pieces.map(piece => piece.length()).max() else 0.0 }

// A piece that jumped would be unlike the next one, and so would one that turned a corner.
fn expect_smooth(machine: Machine) {
  web = pieces(machine.line())
  leeway = 0.25 * longest(web[1..200]) + 3.0
  for i in 1..web.size { expect (web[i] - web[i - 1]).length() < leeway }
}

// In the grid's units for each second.
fn Loops.velocity(self, turns: F64, seconds_each: F64) -> Vector {
  (@at(turns + 1e-4) - @at(turns)) / (1e-4 * seconds_each)
}

fn Loops.top_speed(self, seconds_each: F64) -> F64 {
  longest(List.filled_by(200, i => @velocity(F64(i) / 200.0, seconds_each)))
}

test "the web never jumps, however slow the loops are and however they end" (
  loops: Loops,
  loop_ms: LoopMs,
  pixel: Pixel,
  ending: Ending,
  sliders: Sliders,
) {
  set_time_limit(2m)
  seconds = F64(loop_ms) / 1000.0
  stroke = ending.after(draw_loops(loops, seconds, pixel))
  for machine in machines(stroke, sliders) {
    expect_smooth(machine)

    // Nor does it run much faster than the hand ever did, even to close a gap. Drift brings a
    // circle's two pendulums into step, which is 1.4 times as fast, and a rhythm can add a tenth.
    web = pieces(machine.line())
    hand_piece = loops.top_speed(seconds) * machine.figure.seconds() / F64(web.size)
    expect longest(web) < 1.7 * hand_piece + 1.5 * (ending.longest_step() + F64(pixel))
  }
}

test "a shaky hand's web never jumps, however its loops end" (
  seed: u8,
  loop_ms: LoopMs,
  ending: Ending,
  sliders: Sliders,
) {
  set_time_limit(2m)
  seconds = F64(loop_ms) / 1000.0
  loops = draw_shakily(Int(seed), 4.5 * seconds, t => circle(3000.0, t / seconds))
  for machine in machines(ending.after(loops), sliders) { expect_smooth(machine) }
}

test "slow loops and brisk ones are taken up from the far end of a creeping rest" {
  loops = Loops { pattern: each(Pattern.all), width: 20, more: 50, start: 0 }
  rest = Rest { stir: :creeps, stirs: 100, wait_ms: 40, reach: 100, seed: 0 }
  stroke = rested(draw_loops(loops, each(0.7, 9.0), 1), none, rest)
  found = machines(stroke, Sliders { length: 40, drift: 0, twist: 0 })
  expect found.size >= 2
  for machine in found { expect_smooth(machine) }
}

test "the web leaves a moving hand at its velocity, at any pace and any point of its loops" (
  loops: Loops,
  loop_ms: LoopMs,
  pixel: Pixel,
  sliders: Sliders,
) {
  set_time_limit(2m)
  seconds = F64(loop_ms) / 1000.0
  stroke = draw_loops(loops, seconds, pixel)
  found = machines(stroke, sliders)
  expect found.size >= 2

  turns = (loops.count() * seconds / 0.016).round() * 0.016 / seconds
  for machine in found {
    web = pieces(machine.line())
    piece_seconds = machine.figure.seconds() / F64(web.size)
    error = (web[0] - loops.velocity(turns, seconds) * piece_seconds).length()
    expect error < 0.15 * loops.top_speed(seconds) * piece_seconds + 2.0 * F64(pixel)
  }
}

// Steady loops would pass the test above even if the pendulums took no notice of the hand.
test "the web follows a hand that veers off its loops, at any pace" (loop_ms: LoopMs, start: u8) {
  seconds = F64(loop_ms) / 1000.0
  last_turn = 4.0 + F64(start) / 256.0
  veer = circle(9000.0, last_turn + 0.5)

  // The last tenth of a loop also heads for the middle, at over half of the hand's speed.
  stroke = draw(last_turn * seconds, t => {
    circle(2500.0, t / seconds) + veer * max(t / seconds - last_turn + 0.1, 0.0)
  })

  machine = Plate(stroke).machine() else panic("the stroke was refused")
  web = pieces(machine.line())
  per_loop = web[0] * F64(web.size) / machine.figure.seconds() * seconds
  expect (per_loop - circle(tau * 2500.0, last_turn + 0.25) - veer).length() < 3000.0
}

test "a zigzag that's let go just after a turn doesn't turn back" {
  // The hand has come 1.5% of the sheet from the right end, and is at 70% of its top speed.
  stroke = draw(4.128, t => vec2(circle(500.0, t).x, 0.0))
  line = Plate(stroke).machine()?.line() else panic("the stroke was refused")
  expect line[1].x < line[0].x
}

data Setting { speed: Hundredths, size: Percent, timing: Degrees, manner: Manner }
type Setup = List<Setting> where 2 <= it.size <= 3

fn set_plate(stroke: Stroke, setup: [Setting]) -> Plate {
  var plate = Plate(stroke)
  plate.adjust(if setup.size == 3 { :add } else { :remove(2) })
  for i, setting in setup {
    plate.adjust(:change(i, :speed(setting.speed)))
    plate.adjust(:change(i, :size(setting.size)))
    plate.adjust(:change(i, :timing(setting.timing)))
    plate.adjust(:change(i, :manner(setting.manner)))
  }

  plate
}

// With no drift or twist, so that the figure is just the sum of its swings.
fn set_machine(stroke: Stroke, setup: [Setting]) -> Machine {
  var plate = set_plate(stroke, setup)
  plate.set(Settings { length: 40, drift: 0, twist: 0 })
  plate.machine() else panic("the stroke was refused")
}

fn expect_taken_up(loops: Loops, seconds: F64, setup: [Setting]) {
  stroke = draw_loops(loops, seconds, 1)
  machine = set_machine(stroke, setup)
  line = machine.line()
  web = pieces(line)
  :fitted(fit) = Plate(stroke).verdict else panic("the stroke was refused")

  // It sets off within 30° of the hand's direction, unless the hand was all but turning back.
  hand = loops.velocity((loops.count() * seconds / 0.016).round() * 0.016 / seconds, seconds)
  if hand.length() > 0.3 * loops.top_speed(seconds) {
    expect web[0].dot(hand) > 0.866 * web[0].length() * hand.length()
  }

  // A piece that jumped would differ from the next far more than the later ones do from theirs.
  bends = List.filled_by(200, i => web[i + 1] - web[i])
  expect bends[0].length() < 1.5 * longest(bends[1..]) + 3.0

  // Nor is the pen flung far outside both the stroke and the figure.
  span = max(50.0 * F64(setup.sum(setting => Int(setting.size))), 2.0 * loops.radius())
  expect web[0].length() < 0.14 * span
  expect line.all(spot => (spot.vector() - middle).length() < 2.0 * span)

  // From the second beat's end, it's the new figure, round the old middle.
  for i in 192..line.size by 37 {
    progress = F64(i) / F64(web.size)
    figure =
      sum_at(machine.figure.swings, progress * machine.figure.seconds()) * F64(0.1).pow(progress)
    expect (line[i].vector() - fit.middle - figure).length() < 0.003 * span + 2.0
  }
}

test "however the pendulums are set, the web goes the hand's way and settles in two beats" (
  loops: Loops,
  loop_ms: LoopMs,
  setup: Setup,
) {
  set_time_limit(2m)
  expect_taken_up(loops, F64(loop_ms) / 1000.0, setup)
}

test "at the ends of the pendulums' ranges, the web goes the hand's way and settles in two beats" {
  set_time_limit(2m)
  loops = Loops { pattern: :circles, width: each(10, 90), more: 50, start: 0 }
  setting = Setting { speed: each(10, 800), size: each(1, 100), timing: 90, manner: :anticlockwise }
  last = Setting { ..setting, speed: each(10, 800) }
  expect_taken_up(loops, each(0.25, 9.0), [setting, setting, last])
}

test "a figure that's set to be much like the hand's is entered at the hand's own speed" {
  machine = adjusted_plate(steady_circles(), [:change(1, :speed(150))]).machine()
    else panic("it was refused")
  web = pieces(machine.line())
  velocity = web[0] * F64(web.size) / machine.figure.seconds()
  expect (velocity - vec2(0.0, tau * 2500.0)).length() < 0.05 * tau * 2500.0
}

test "a set web goes on the way that the hand was going before it rested, or all but stopped" {
  slow = Setting { speed: 10, size: 1, timing: 0, manner: :anticlockwise }
  expect_taken_up(Loops { pattern: :zigzag, width: 10, more: 0, start: 32 }, 0.6, [slow, slow])

  rest = Rest { stir: :trembles, stirs: 40, wait_ms: 40, reach: 20, seed: 0 }
  wide = Setting { ..slow, size: 30 }
  first = pieces(set_machine(rested(steady_circles(), none, rest), [wide, wide]).line())[0]
  expect first.y > 0.866 * first.length()
}

test "a flick after slow circles doesn't fling the web out beyond the lift" {
  plate = Plate(draw(20.096, t => {
    circle(2500.0, min(t, 20.0) / 5.0) + vec2(2000.0, 0.0) * max(t - 20.0, 0.0) / 0.096
  }))

  expect plate.readings().all(reading => reading.speed == 20 and reading.size == 50)
  web = Artwork.of(plate).web
  expect web[0] == Spot { x: 9500, y: 5000 } and web.all(spot => spot.x <= 9900)
  expect pieces(web)[0].x > 0.98 * pieces(web)[0].length()
}

test "a pendulum that's added leaves no stray loop, with Web only on or off" {
  var plate = adjusted_plate(steady_circles(), [:add, :change(2, :size(35))])
  web = Artwork.of(plate).web
  expect web[0] == steady_circles().end() and web.all(spot => spot.y <= 9100)
  expect pieces(web)[0].y > 0.98 * pieces(web)[0].length()
  plate.set_web_only(true)
  expect Artwork.of(plate).web == web
}

// Where the pendulums would have the pen by themselves, at each of the web's spots.
fn own_figure(plate: Plate, count: Int) -> List<Vector> {
  (:fitted(fit), some(machine)) = (plate.verdict, plate.machine()) else panic("it was refused")
  List.filled_by(count, i => {
    var place = fit.middle
    for arm in machine.arms_at(F64(i) / F64(count - 1)) { place += arm.tip - arm.pivot }
    place
  })
}

fn expect_near_its_figure(plate: Plate) {
  web = Artwork.of(plate).web
  figure = own_figure(plate, web.size)
  var low = figure[0], high = figure[0]
  for place in figure + plate.stroke.spots().map(spot => spot.vector()) {
    (low, high) = (low.min(place), high.max(place))
  }

  side = (high - low).max_abs_component()
  for i, spot in web {
    outside = (low - spot.vector()).max(spot.vector() - high).max(zero)
    expect outside.max_abs_component() <= 0.05 * side
    if i >= 192 {
      expect (spot.vector() - figure[i]).length() < 0.003 * side + 2.0
    }
  }

  // A piece that jumped would differ from the next far more than the later ones do from theirs.
  steps = pieces(web)
  bends = List.filled_by(200, i => steps[i + 1] - steps[i])
  expect bends[0].length() < 1.5 * longest(bends[1..]) + 3.0
}

test "on any plate, the web stays within 5% of the box round the stroke and its own figure" (
  loops: Loops,
  loop_ms: LoopMs,
  after: Move?,
  setup: Setup?,
  offer: u8,
  sliders: Sliders,
) {
  set_time_limit(5m)
  seconds = F64(loop_ms) / 1000.0
  stroke =
    draw_between(Moves { before: none, after }, loops.count() * seconds, t => loops.at(t / seconds))
  var plate = if setup is some(settings) { set_plate(stroke, settings) } else { Plate(stroke) }
  Sliders { length, drift, twist } = sliders
  plate.set(Settings { tuning: plate.offers.get(Int(offer % 5)), length, drift, twist })
  expect_near_its_figure(plate)
}

type FlickLength = Int where 1000 <= it <= 5000

test "a web that's held in still leaves the way that any flick was going" (
  loops: Loops,
  loop_ms: LoopMs,
  heading: Degrees,
  length: FlickLength,
  setup: Setup?,
) {
  set_time_limit(5m)
  seconds = F64(loop_ms) / 1000.0
  var stroke = draw_loops(loops, seconds, 1)
  (from, way) = (stroke.end().vector(), circle(1.0, F64(heading) / 360.0))
  for i in 1..=6 {
    stroke.move_to(Spot.nearest(from + way * F64(length * i) / 6.0), 16)
  }

  plate = if setup is some(settings) { set_plate(stroke, settings) } else { Plate(stroke) }
  expect_near_its_figure(plate)
  first = pieces(Artwork.of(plate).web)[0]
  expect first.dot(way) > 0.866 * first.length()
}
