import ./spot { Spot }
import ./testing/hands { uneven_line }

fn rounded_x(track: Track) -> List<Int> { track.places.map(place => Spot.nearest(place).x) }

test "uneven samples become even ones, which end where the pen was lifted" {
  track = Track.of(uneven_line(), 10.0)
  expect rounded_x(track) == [30, 130, 230, 330, 430, 530, 630]
  expect track.seconds().is_near(0.2, 1e-9) and track.time_of(6) == 0.0
  expect track.steps().map(step => Spot.nearest(step)) == List.filled(6, Spot { x: 100, y: 0 })
}

test "a track keeps only the end of a long stroke" {
  expect rounded_x(Track.of(uneven_line(), 0.07)) == [430, 530, 630]
}

test "a dot is a track with no steps" {
  expect Track.of(Stroke(Spot { x: 1, y: 2 }), 10.0).steps() == []
}
