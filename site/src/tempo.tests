import ./search { find_swings }
import ./testing/hands { circle, draw }

test "an even beat is left as it is" {
  track = Track.of(draw(4.0, t => circle(2000.0, 1.5 * t)), 10.0)
  for i, time in even_times(track, 1.5, 0.7) { expect time.is_near(track.time_of(i), 0.001) }
}

test "circles that speed up become one even swing" {
  // The hand goes from 1.5 to 2.1 turns a second.
  stroke = draw(6.0, t => circle(2000.0, 1.5 * t + 0.05 * t * t))
  track = Track.of(stroke, 10.0)
  expect find_swings(track).swings[0].size() < 1700.0

  times = even_times(track, 1.8, 0.7)
  expect times[0] == track.time_of(0) and times[times.size - 1].is_near(0.0, 1e-9)
  swing = find_swings(Track.at_times(stroke, times)).swings[0]
  expect swing.size().is_near(2000.0, 40.0) and swing.hertz.is_near(1.8, 0.01)
}
