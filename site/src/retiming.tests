import ./testing/hands { uneven_line }

test "a retimed stroke goes the same way in four seconds" {
  stroke = uneven_line()
  redrawn = retimed(stroke, 0.1)
  expect redrawn.seconds() == 4.0 and redrawn.end() == stroke.end()
  places = Track.at_times(redrawn, [-4.0, -3.0, -1.0]).places
  expect places.map(place => Spot.nearest(place).x) == [330, 405, 555]
}
