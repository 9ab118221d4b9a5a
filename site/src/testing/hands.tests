// Made-up hands, which draw strokes for the tests.
import math { tau }
import random
import vectors { vec2 }
import ../plate { Plate }
import ../setup { Adjustment }
import ../spot { Spot, Vector, zero }
import ../stroke { Stroke }

pub const middle = Vector { x: 5000.0, y: 5000.0 }

// Follows a path round the middle of the sheet, and is heard from every 16 ms while it moves.
pub fn draw(seconds: F64, path: fn(F64) -> Vector) -> Stroke {
  var stroke = Stroke(Spot.nearest(middle + path(0.0)))
  var moved_at = 0
  for i in 1..=(seconds / 0.016).round().to_int_clamped(0, 100_000) {
    spot = Spot.nearest(middle + path(F64(i) * 0.016))
    if spot == stroke.end() { continue }
    stroke.move_to(spot, 16 * (i - moved_at))
    moved_at = i
  }

  stroke
}

// A point that starts on the right and goes clockwise, or the other way if `turns` is negative.
pub fn circle(radius: F64, turns: F64) -> Vector {
  vec2((tau * turns).cos(), (tau * turns).sin()) * radius
}

// A figure eight on its side, which is 6,000 wide and 3,000 high.
pub fn eight(turns: F64) -> Vector {
  vec2(3000.0 * (tau * turns).sin(), 1500.0 * (2.0 * tau * turns).sin())
}

// A value that wanders smoothly, mostly between -1 and 1, and never repeats.
type Wander { waves: List<(F64, F64)> }

fn Wander.new(edit rng: random.Rng, fastest_hertz: F64) -> Wander {
  var waves = List<(F64, F64)>()
  for _ in 0..24 { waves.push((rng.float() * fastest_hertz, rng.float())) }
  Wander { waves }
}

fn Wander.at(self, seconds: F64) -> F64 {
  @waves.sum(((hertz, lead)) => (tau * (hertz * seconds + lead)).sin()) / 5.0
}

// Follows a path as a person would, with a tempo, a size and a middle that all waver.
pub fn draw_shakily(seed: Int, seconds: F64, path: fn(F64) -> Vector) -> Stroke {
  var rng = random.new(seed)
  lag = Wander(edit rng, 0.4)
  swell = Wander(edit rng, 0.8)
  (across, down) = (Wander(edit rng, 0.7), Wander(edit rng, 0.7))
  draw(seconds, t => {
    path(t + 0.1 * lag.at(t)) * (1.0 + 0.15 * swell.at(t)) + vec2(across.at(t), down.at(t)) * 350.0
  })
}

// Moves about briskly, with no rhythm at all.
pub fn draw_aimlessly(seed: Int, seconds: F64, fastest_hertz: F64) -> Stroke {
  var rng = random.new(seed)
  (across, down) = (Wander(edit rng, fastest_hertz), Wander(edit rng, fastest_hertz))
  draw(seconds, t => vec2(across.at(t), down.at(t)) * 2500.0)
}

// The pen goes right at 3 units a millisecond, and is heard from at uneven times.
pub fn uneven_line() -> Stroke {
  var stroke = Stroke(Spot { x: 0, y: 7 })
  for gap in [10, 90, 5, 45, 0, 60] {
    stroke.move_to(Spot { x: stroke.end().x + 3 * gap, y: 7 }, gap)
  }

  stroke
}

// Moves the pen `size` to the right and back again, by turns.
pub fn twitch(edit stroke: Stroke, count: Int, gap_ms: Int, size: Int = 15) {
  home = copy stroke.end()
  for i in 1..=count {
    stroke.move_to(Spot { x: home.x + size * (i % 2), y: home.y }, gap_ms)
  }
}

// Goes on to draw the samples of another stroke.
pub fn carry_on(edit stroke: Stroke, more: Stroke) {
  for sample in more.samples[1..] { stroke.move_to(sample.spot, sample.gap_ms) }
}

pub type Pattern = circles | eights | zigzag | pretzels | petals

// The sideways swing and the upright one, or for petals the two round ones. Each has its swings in
// one loop, and its size as a share of the figure's.
pub table Pattern.swings(self) -> [(F64, F64)] {
  :circles  => [(1.0, 1.0), (1.0, 1.0)]
  :eights   => [(1.0, 1.0), (2.0, 0.5)]
  :zigzag   => [(1.0, 1.0), (1.0, 0.0)]
  :pretzels => [(2.0, 1.0), (3.0, 0.9)]
  :petals   => [(1.0, 0.5), (4.0, 0.5)]
}

// A share of some range, in hundredths.
pub type Share = Int where 0 <= it <= 100

type Width = Int where 10 <= it <= 90

// From three to six steady loops, which may start anywhere in the figure. `width` is in percent.
pub data Loops { pattern: Pattern, width: Width, more: Share, start: Share }

pub fn Loops.count(self) -> F64 { 3.0 + 0.03 * F64(@more) }

pub fn Loops.radius(self) -> F64 { 50.0 * F64(@width) }

// Each swing's speed in hertz and width in percent, when one loop takes this long.
pub fn Loops.swings(self, seconds_each: F64) -> List<(F64, F64)> {
  @pattern.swings().map(((swings, share)) => (swings / seconds_each, share * F64(@width)))
}

pub fn Loops.at(self, turns: F64) -> Vector {
  [first, second] = @pattern.swings().map(((swings, share)) => {
    circle(share * @radius(), swings * (turns + F64(@start) / 100.0))
  }) else panic("a figure has two swings")

  if @pattern == :petals {
    first + vec2(second.x, -second.y)
  } else if @pattern == :circles {
    first
  } else {
    vec2(first.y, second.y)
  }
}

// How long one loop takes.
pub type LoopMs = Int where 600 <= it <= 10_000

// A pointer moves a whole pixel at a time, so a slow one is heard from seldom.
pub type Pixel = Int where 1 <= it <= 15

pub fn draw_loops(loops: Loops, seconds_each: F64, pixel: Pixel) -> Stroke {
  draw(loops.count() * seconds_each, t => {
    (loops.at(t / seconds_each) / F64(pixel)).map(F64.round) * F64(pixel)
  })
}

// A straight move, at one speed or starting and stopping gently. What its length and slowness are
// shares of depends on which function draws it.
pub data Move { heading: Share, length: Share, slowness: Share, is_eased: Bool }

// The moves before some loops and after them.
pub data Moves { before: Move?, after: Move? }

// Each move is from 1% of the paper up to its diagonal, and takes from a twentieth of a second to
// fifteen.
pub fn draw_between(moves: Moves, seconds: F64, path: fn(F64) -> Vector) -> Stroke {
  draw_with_legs(moves, seconds, path, move => {
    move.leg(100.0 + 140.0 * F64(move.length), 0.05 * F64(300.0).pow(F64(move.slowness) / 100.0))
  })
}

// Each move is up to the figure's width, takes up to two loops' time, and on average is no faster
// than the loops. There's one more of those than usual.
pub fn draw_between_short(moves: Moves, loops: Loops, seconds_each: F64) -> Stroke {
  draw_with_legs(
    moves,
    (loops.count() + 1.0) * seconds_each,
    t => loops.at(t / seconds_each),
    move => {
      widths = 0.25 + 0.0075 * F64(move.length)
      turns = widths / 3.0 * (1.0 + 0.05 * F64(move.slowness))
      move.leg(2.0 * loops.radius() * widths, turns * seconds_each)
    },
  )
}

// A move that has been given its size. Its far `end` is measured from the loops.
data Leg { end: Vector, seconds: F64, is_eased: Bool }

fn Move.leg(self, distance: F64, seconds: F64) -> Leg {
  Leg { end: circle(distance, F64(@heading) / 100.0), seconds, is_eased: @is_eased }
}

// How far from the loops the pen is, this long away from them.
fn Leg.offset(self, seconds: F64) -> Vector {
  share = (seconds / @seconds).clamp(0.0, 1.0)
  @end * if @is_eased { share * share * (3.0 - 2.0 * share) } else { share }
}

fn draw_with_legs(
  moves: Moves,
  seconds: F64,
  path: fn(F64) -> Vector,
  leg_of: fn(Move) -> Leg,
) -> Stroke {
  (before, after) = (moves.before.map(move => leg_of(move)), moves.after.map(move => leg_of(move)))
  lead = before?.seconds else 0.0
  draw(lead + seconds + (after?.seconds else 0.0), t => {
    path((t - lead).clamp(0.0, seconds))
      + (before?.offset(lead - t) else zero)
      + (after?.offset(t - lead - seconds) else zero)
  })
}

pub type Stir = trembles | creeps | swings
type Stirs = Int where 1 <= it <= 600
type Wait = Int where 4 <= it <= 3000
type Reach = Int where 1 <= it <= 100

// The pen stirs this many times, this far apart, and stays within `reach` of one place.
pub data Rest { stir: Stir, stirs: Stirs, wait_ms: Wait, reach: Reach, seed: u8 }

// The pen starts on the edge of that place, and ends wherever it happens to.
fn Rest.offsets(self) -> List<Vector> {
  var rng = random.new(Int(@seed)), offsets = List<Vector>()
  edge = circle(F64(@reach), rng.float())
  for i in 1..=@stirs {
    offsets.push(
      edge + match @stir {
        :trembles => circle(F64(@reach) * rng.float(), rng.float())
        :creeps => edge * (2.0 * F64(i) / F64(@stirs) - 1.0)
        :swings => circle(F64(@reach), F64(i) / 7.0)
      }
    )
  }

  offsets
}

// The hand has stopped before it stirs. One that moved on at once would only be ending its loop.
fn Rest.wait_before(self, index: Int) -> Int {
  if index == 0 { max(@wait_ms, 100) } else { @wait_ms }
}

pub fn rested(loops: Stroke, before: Rest?, after: Rest?) -> Stroke {
  start = loops.spots()[0]
  var stroke = Stroke(start)
  if before is some(rest) {
    spots = rest.offsets().reversed().map(offset => Spot.nearest(start.vector() + offset)) + [start]
    stroke = Stroke(spots[0])
    for i, spot in spots { stroke.move_to(spot, rest.wait_before(spots.size - 1 - i)) }
  }

  carry_on(edit stroke, loops)
  if after is some(rest) {
    for i, offset in rest.offsets() {
      stroke.move_to(Spot.nearest(loops.end().vector() + offset), rest.wait_before(i))
    }
  }

  stroke
}

// Five clockwise circles, 50% wide, at one a second, which are let go at the far right.
pub fn steady_circles() -> Stroke { draw(4.992, t => circle(2500.0, t - 4.992)) }

// Six clockwise circles, 40% wide, at 1.5 a second.
pub fn quick_circles() -> Stroke { draw(4.0, t => circle(2000.0, 1.5 * t)) }

// Clockwise circles, 70% wide.
pub fn wide_circles(count: F64, seconds_each: F64) -> Stroke {
  draw(count * seconds_each, t => circle(3500.0, t / seconds_each))
}

// Which of up to three pendulums, or of the first three rhythms.
pub type Index = Int where 0 <= it <= 2

pub fn adjusted_plate(stroke: Stroke, adjustments: [Adjustment]) -> Plate {
  var plate = Plate(stroke)
  for adjustment in adjustments { plate.adjust(adjustment) }
  plate
}
