// Places on the paper. Ink goes on a fine grid of whole numbers, so that two lines which meet do so
// exactly, and the arithmetic of swinging is done in vectors of floats.
import vectors { Vec2 }

// The width and height of a blank sheet, in the grid's units.
pub const sheet_size = 10_000

// A hand may stray far off the sheet, though no screen reaches this far.
const reach = 1_000_000

pub type Coordinate = Int where -reach <= it <= reach

// The origin is the sheet's top left corner, and y points down.
pub data Spot { x: Coordinate, y: Coordinate }

pub type Vector = Vec2<F64>

pub const zero = Vector { x: 0.0, y: 0.0 }

pub fn Spot.nearest(place: Vector) -> Spot {
  Spot {
    x: place.x.round().to_int_clamped(-reach, reach),
    y: place.y.round().to_int_clamped(-reach, reach),
  }
}

pub fn Spot.vector(self) -> Vector { Vector { x: F64(@x), y: F64(@y) } }

// This spot, moved as far and in the same direction as `to` is from `from`.
pub fn Spot.moved(self, from: Spot, to: Spot) -> Spot {
  Spot {
    x: (@x + to.x - from.x).clamp(-reach, reach),
    y: (@y + to.y - from.y).clamp(-reach, reach),
  }
}

pub fn Spot.distance_to(self, other: Spot) -> F64 { (other.vector() - @vector()).length() }

pub fn mean(vectors: [Vector]) -> Vector {
  var total = zero
  for vector in vectors { total += vector }
  total / F64(max(vectors.size, 1))
}

// Takes the nearest steady drift out of places that are evenly spaced in time, which leaves them
// round the origin.
pub fn level(edit places: [Vector]) {
  (middle, halfway) = (mean(places), F64(places.size - 1) / 2.0)
  var lean = zero, weight = 0.0
  for i, place in places {
    lean += place * (F64(i) - halfway)
    weight += (F64(i) - halfway).powi(2)
  }

  step = if weight > 0.0 { lean / weight } else { zero }
  for i in 0..places.size { places[i] -= middle + step * (F64(i) - halfway) }
}

// How far the places usually are from their middle.
pub fn scatter(places: [Vector]) -> F64 {
  middle = mean(places)
  (places.sum(place => (place - middle).length_squared()) / F64(max(places.size, 1))).sqrt()
}

pub fn energy(vectors: [Vector]) -> F64 { vectors.sum(vector => vector.length_squared()) }

expect Spot.nearest(Vector { x: 2.6, y: -2.6 }) == Spot { x: 3, y: -3 }
expect Spot.nearest(Vector { x: 1e300, y: -1e300 }) == Spot { x: reach, y: -reach }
expect Spot { x: 1, y: 1 }.distance_to(Spot { x: 4, y: 5 }) == 5.0
expect mean([Vector { x: 1.0, y: 4.0 }, Vector { x: 3.0, y: 0.0 }]) == Vector { x: 2.0, y: 2.0 }

test "leveling takes out a steady drift, and leaves the rest" {
  var places = [1.0, -1.0, -1.0, 1.0].map(x => Vector { x, y: 0.0 })
  kept = copy places
  for i in 0..4 {
    places[i] += Vector { x: 7.0 + 2.0 * F64(i), y: -3.0 * F64(i) }
  }

  level(edit places)
  expect places == kept
}
