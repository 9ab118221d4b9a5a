import ./example { Example }

fn tuned_eight() -> Shared {
  var plate = Plate(Example.eight.stroke())
  plate.set(Settings { tuning: plate.offers[1], length: 300, drift: 5, twist: -180 })
  Shared { plate, ink: :aurora }
}

test "a link brings back the stroke, the rhythm, the sliders and the ink" {
  expect decode(encode(tuned_eight())) == tuned_eight()
  expect encode(tuned_eight()).size < 1600
}

test "any stroke comes back as it was" (start: Spot, moves: List<(Spot, u8)>, ink: Ink) {
  var stroke = Stroke(start)
  for (spot, gap) in moves { stroke.move_to(spot, gap) }
  shared = Shared { plate: Plate(stroke), ink }
  expect decode(encode(shared)) == shared
}

test "a link that was cut short is refused" {
  text = encode(tuned_eight())
  for size in 0..text.size by 7 { expect decode(text[..size]) is none }
}

test "links that have been sent stay readable" {
  // The numbers are 1, 2, 130, 80, 20, 0 and 2, and then the samples 3, 4, 0 and -1, 0, 16.
  shared = decode("AgSEAqABKAAEBggAAQAg") else panic("it was refused")
  expect shared.ink == :blueprint
    and shared.plate.settings == Settings { length: 130, drift: 80, twist: 20 }
  expect shared.plate.stroke.spots() == [Spot { x: 3, y: 4 }, Spot { x: 2, y: 4 }]
  expect shared.plate.stroke.seconds() == 0.016
}

test "a damaged link is refused, or gives a plate that can be drawn" (at: u16, byte: u8) {
  var bytes = codec.from_base64(encode(tuned_eight())) else []
  bytes[Int(at) % bytes.size] = byte
  shared = decode(codec.base64_url(bytes)) else return
  expect shared.plate.machine()?.bare_figure().size != 0
}
