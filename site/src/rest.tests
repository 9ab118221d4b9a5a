import random
import ./hands { Loops, carry_on, circle, draw, draw_shakily }
import ./plate { Artwork, Plate }
import ./spot { Spot, Vector, mean }
import ./stroke { Stroke }

type Stir = trembles | creeps | swings
type Moves = Int where 1 <= it <= 600
type Wait = Int where 4 <= it <= 3000
type Reach = Int where 1 <= it <= 100

// The pen moves this many times, this far apart, and stays within `reach` of one place.
data Rest { stir: Stir, moves: Moves, wait_ms: Wait, reach: Reach, seed: u8 }

// The pen starts on the edge of that place, and ends wherever it happens to.
fn Rest.offsets(self) -> List<Vector> {
  var rng = random.new(Int(@seed)), offsets = List<Vector>()
  edge = circle(F64(@reach), rng.float())
  for i in 1..=@moves {
    offsets.push(
      edge + match @stir {
        :trembles => circle(F64(@reach) * rng.float(), rng.float())
        :creeps => edge * (2.0 * F64(i) / F64(@moves) - 1.0)
        :swings => circle(F64(@reach), F64(i) / 7.0)
      }
    )
  }

  offsets
}

fn rested(loops: Stroke, before: Rest?, after: Rest?) -> Stroke {
  start = loops.spots()[0]
  var stroke = Stroke(start)
  if before is some(rest) {
    spots = rest.offsets().reversed().map(offset => Spot.nearest(start.vector() + offset)) + [start]
    stroke = Stroke(spots[0])
    for spot in spots { stroke.move_to(spot, rest.wait_ms) }
  }

  carry_on(edit stroke, loops)
  if after is some(rest) {
    for offset in rest.offsets() {
      stroke.move_to(Spot.nearest(loops.end().vector() + offset), rest.wait_ms)
    }
  }

  stroke
}

// Where the web is, and how far it gets from there.
fn spread_of(plate: Plate) -> (Vector, F64) {
  web = Artwork.of(plate).web.map(spot => spot.vector())
  middle = mean(web[web.size / 2..])
  (middle, web.map(place => (place - middle).length()).max() else 0.0)
}

fn expect_same_figure(stroke: Stroke, plain_stroke: Stroke) {
  (plate, plain) = (Plate(stroke), Plate(plain_stroke))
  (:fitted(fit), :fitted(plain_fit)) = (plate.verdict, plain.verdict) else {
    expect plate.verdict == plain.verdict
    return
  }

  expect plate.offers().first()?.rhythm == plain.offers().first()?.rhythm
  expect fit.swings.size == plain_fit.swings.size
  for i, swing in plain_fit.swings {
    expect fit.swings[i].hertz.is_near(swing.hertz, 0.02 * swing.hertz)
    expect fit.swings[i].size().is_near(swing.size(), 150.0)
  }

  ((middle, reach), (plain_middle, plain_reach)) = (spread_of(plate), spread_of(plain))
  expect (middle - plain_middle).length() < 200.0

  // A last twitch mustn't fling the web's first swing out of the figure either.
  expect reach.is_near(plain_reach, 400.0)
}

type LoopMs = Int where 600 <= it <= 10_000

test "no rest before or after any loops changes the figure" (
  loops: Loops,
  loop_ms: LoopMs,
  before: Rest?,
  after: Rest?,
) {
  set_time_limit(2m)
  seconds = F64(loop_ms) / 1000.0
  plain = draw(loops.count() * seconds, t => loops.at(t / seconds))
  expect_same_figure(rested(plain, before, after), plain)
}

test "nor does one change a shaky hand's figure" (seed: u8, before: Rest?, after: Rest?) {
  set_time_limit(2m)
  plain = draw_shakily(Int(seed), 4.0, t => circle(2500.0, 1.2 * t))
  expect_same_figure(rested(plain, before, after), plain)
}
