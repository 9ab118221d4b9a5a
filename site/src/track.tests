import ./spot { Spot }

// The pen goes right at 3 units a millisecond, and is heard from at uneven times.
fn uneven_stroke() -> Stroke {
  var stroke = Stroke(Spot { x: 0, y: 7 })
  for gap in [10, 90, 5, 45, 0, 60] {
    stroke.move_to(Spot { x: stroke.end().x + 3 * gap, y: 7 }, gap)
  }

  stroke
}

fn rounded_x(track: Track) -> List<Int> { track.places.map(place => Spot.nearest(place).x) }

test "uneven samples become even ones, which end where the pen was lifted" {
  track = Track.of(uneven_stroke(), 10.0)
  expect rounded_x(track) == [30, 130, 230, 330, 430, 530, 630]
  expect track.seconds().is_near(0.2, 1e-9) and track.time_of(6) == 0.0
  expect track.steps().map(step => Spot.nearest(step)) == List.filled(6, Spot { x: 100, y: 0 })
}

test "a track keeps only the end of a long stroke" {
  expect rounded_x(Track.of(uneven_stroke(), 0.07)) == [430, 530, 630]
}

test "a dot is a track with no steps" {
  expect Track.of(Stroke(Spot { x: 1, y: 2 }), 10.0).steps() == []
}

test "a retimed stroke goes the same way in four seconds" {
  redrawn = retimed(uneven_stroke(), 0.1)
  expect redrawn.seconds() == 4.0 and redrawn.end() == uneven_stroke().end()
  expect rounded_x(Track.at_times(redrawn, [-4.0, -3.0, -1.0])) == [330, 405, 555]
}
