// How far the web may go outside the stroke and the pendulums' own figure.
import vectors { vec2 }
import ./spot { Vector }

// A share of the longer side of the upright box round them.
const margin_share = 0.05

// The web's spots are rounded to the grid, which can move them by this much.
const rounding = 1.0

pub type Room { low: Vector, high: Vector }

pub fn Room.around(places: [Vector]) -> Room {
  require places.size >= 1

  var low = places[0], high = places[0]
  for place in places { (low, high) = (low.min(place), high.max(place)) }
  margin = margin_share * (high - low).max_abs_component() - rounding
  Room { low: low - margin, high: high + margin }
}

pub fn Room.holds(self, place: Vector) -> Bool {
  @low.x <= place.x <= @high.x and @low.y <= place.y <= @high.y
}

test "there's room for 5% of the longer side, on every side" {
  room = Room.around([vec2(2000.0, 0.0), vec2(0.0, 400.0)])
  (x, y) = (each(-100.0, -99.0, 2099.0, 2100.0), each(-100.0, -99.0, 499.0, 500.0))
  expect room.holds(vec2(x, y)) == (-100.0 < x < 2100.0 and -100.0 < y < 500.0)
}
