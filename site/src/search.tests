import ./testing/hands { circle, draw, eight }

fn found_in(seconds: F64, path: fn(F64) -> Vector) -> Finding {
  find_swings(Track.of(draw(seconds, path), 10.0))
}

test "steady circles are one swing, with their speed, size and timing" {
  hertz = each(0.8, 1.55, 3.1)
  finding = found_in(4.0, t => circle(2000.0, hertz * t))
  expect finding.swings.size == 1 and finding.explained > 0.999
  swing = finding.swings[0]
  expect swing.hertz.is_near(hertz, 0.002)
  expect swing.size().is_near(2000.0, 25.0)
  expect (swing.start - circle(2000.0, hertz * 4.0)).length() < 30.0
  expect swing.manner() == :clockwise
}

test "a figure eight is two straight swings, one twice as fast as the other" {
  swings = found_in(4.0, t => eight(0.9 * t)).swings.sorted_by(swing => swing.hertz)
  expect swings.map(swing => swing.manner()) == [:side_to_side, :up_and_down]
  expect swings[0].hertz.is_near(0.9, 0.003) and swings[0].size().is_near(3000.0, 30.0)
  expect swings[1].hertz.is_near(1.8, 0.003) and swings[1].size().is_near(1500.0, 30.0)
}

test "three swings are told apart, the most vigorous first" {
  swings = found_in(
    5.0,
    t => circle(2000.0, 0.5 * t) + circle(900.0, -1.7 * t) + circle(200.0, 2.1 * t),
  ).swings
  expect swings.map(swing => swing.hertz.to_fixed(2)) == ["1.70", "0.50", "2.10"]
  expect swings.map(swing => (swing.size() / 50.0).round() * 50.0) == [900.0, 2000.0, 200.0]
  expect swings.map(swing => swing.manner()) == [:anticlockwise, :clockwise, :clockwise]
}

test "a hand that drifts across the page adds no swing" {
  swings = found_in(4.0, t => circle(800.0, 2.0 * t) + vec2(1500.0 * t - 3000.0, 0.0)).swings
  expect swings.size == 1 and swings[0].size().is_near(800.0, 10.0)
}

test "a dot has no swings" {
  expect found_in(1.0, _ => zero) == Finding { swings: [], explained: 0.0 }
}
