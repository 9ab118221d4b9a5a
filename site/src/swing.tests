import vectors { vec2 }

// An ellipse that's 600 wide and 200 high, on which the bob is this far round from the right.
fn ellipse(timing: F64) -> Swing {
  level = Swing { hertz: 2.0, start: vec2(300.0, 0.0), quarter: vec2(0.0, 100.0) }
  Swing { hertz: 2.0, start: level.at(timing / 2.0), quarter: level.at(timing / 2.0 + 0.125) }
}

test "a swing's size and timing are read from anywhere on its ellipse" {
  timing = each(0.05, 0.25, 0.4, 0.5, 0.7, 0.95)
  expect ellipse(timing).size().is_near(300.0, 1e-6)
  expect ellipse(timing).timing().is_near(timing, 1e-6)
}

test "an upright swing begins at the top" {
  falling = Swing { hertz: 1.0, start: vec2(0.0, 0.0), quarter: vec2(0.0, 50.0) }
  expect falling.manner() == :up_and_down
  expect falling.timing().is_near(0.25, 1e-6)
}

test "going from the right to the bottom is clockwise on a screen" {
  right = vec2(300.0, 0.0)
  expect Swing { hertz: 1.0, start: right, quarter: vec2(0.0, 100.0) }.manner() == :clockwise
  expect Swing { hertz: 1.0, start: right, quarter: vec2(0.0, -100.0) }.manner() == :anticlockwise
  expect Swing { hertz: 1.0, start: right, quarter: vec2(90.0, 20.0) }.manner() == :side_to_side
}

test "an ellipse is like itself at any timing, and a circle is unlike one that goes the other way" {
  expect ellipse(0.1).likeness(ellipse(0.45).scaled(0.3)).is_near(1.0, 1e-9)
  clockwise = Swing { hertz: 1.0, start: vec2(9.0, 0.0), quarter: vec2(0.0, 9.0) }
  expect clockwise.likeness(Swing { ..clockwise, quarter: vec2(0.0, -9.0) }) == 0.0
}

expect [0.083, 0.985, 1.476, 8.0].map(hundredths_in) == [8, 98, 148, 800]

test "a tidied speed is rounded just as its text would be" {
  for thousandths in 1..=20_000 {
    hertz = F64(thousandths) / 1000.0
    expect hundredths_in(hertz) == hertz.to_fixed(2).replace(".", "").to_int()
  }
}
