test "a stroke records where the pen went, and for how long" {
  var stroke = Stroke(Spot { x: 0, y: 0 })
  stroke.move_to(Spot { x: 30, y: 40 }, 20)
  stroke.move_to(Spot { x: 10, y: 0 }, 30)
  expect stroke.spots() == [Spot { x: 0, y: 0 }, Spot { x: 30, y: 40 }, Spot { x: 10, y: 0 }]
  expect stroke.end() == Spot { x: 10, y: 0 }
  expect stroke.seconds() == 0.05
  expect stroke.spots_until(0.04) == stroke.spots()[..2]
  expect stroke.reach() == 50.0
}

test "a resting pen adds nothing" {
  var stroke = Stroke(Spot { x: 5, y: 5 })
  stroke.move_to(Spot { x: 5, y: 5 }, 100)
  expect stroke.samples.size == 1 and stroke.seconds() == 0.0
}

test "a long pause is cut short, and time never runs backward" {
  var stroke = Stroke(Spot { x: 0, y: 0 })
  stroke.move_to(Spot { x: 1, y: 0 }, 60_000)
  stroke.move_to(Spot { x: 2, y: 0 }, -40)
  expect stroke.seconds() == 0.12
}

fn gaps_kept(step: Int, waits: [Int]) -> List<Int> {
  var stroke = Stroke(Spot { x: 0, y: 0 })
  for wait in waits {
    stroke.move_to(Spot { x: stroke.end().x + step, y: 0 }, wait)
  }

  stroke.samples[1..].map(sample => Int(sample.gap_ms))
}

test "a slow hand's waits are kept, though its pauses are still cut short" {
  expect gaps_kept(100, [40, 300, 300, 16, 900, 60_000]) == [40, 120, 300, 16, 900, 1000]
  expect gaps_kept(15, [40, 190, 16, 16, 16, 300]) == [40, 190, 16, 16, 16, 120]
}
