import ./testing/hands { circle, draw, eight }

fn repetition_of(seconds: F64, hertz: F64, path: fn(F64) -> Vector) -> F64 {
  repetition(Track.of(draw(seconds, path), 10.0), hertz)
}

test "a figure eight repeats once it has been drawn twice" {
  expect repetition_of(1.4, 1.0, eight) < 0.6
  expect repetition_of(2.1, 1.0, eight) > 0.99
}

test "petals repeat, though each points another way" {
  expect repetition_of(3.0, 1.0, t => circle(1500.0, 1.0 * t) + circle(1500.0, -1.37 * t)) > 0.98
}

test "one loop, a straight line and a dot don't repeat" {
  expect repetition_of(1.0, 1.0, t => circle(2000.0, t)) == 0.0
  expect repetition_of(3.0, 1.0, t => vec2(1000.0 * t * t, 0.0)) < 0.9
  expect repetition_of(3.0, 1.0, _ => vec2(0.0, 0.0)) == 0.0
}
