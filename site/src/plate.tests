import vectors { vec2 }
import ./hands { circle, draw, eight }

test "a refused stroke stays as it was drawn, with no web and no rhythms" {
  stroke = draw(1.0, t => circle(2000.0, t))
  plate = Plate(stroke)
  artwork = Artwork.of(plate)
  expect artwork.hand == stroke.spots() and artwork.web == [] and artwork.frame == whole_sheet
  expect plate.offers == []
}

test "a small figure in a corner is brought to the middle of the frame" {
  stroke = draw(4.0, t => circle(1500.0, 1.5 * t) - vec2(3000.0, 3000.0))
  var plate = Plate(stroke)
  plate.set(Settings { ..plate.settings, drift: 0 })
  frame = Artwork.of(plate).frame
  expect (frame.size - 3600).abs() < 30
  expect (frame.left - 200).abs() < 30 and (frame.top - 200).abs() < 30
}

test "a zigzag starts with half a turn of twist, and loops and eights with a little" {
  expect Plate(draw(3.0, t => vec2(circle(2000.0, 3.0 * t).x, 0.0))).settings.twist == 180
  expect Plate(draw(3.0, t => vec2(0.1, 1.0) * circle(2000.0, 3.0 * t).x)).settings.twist == 180
  expect Plate(draw(3.0, t => circle(2000.0, 2.0 * t))).settings.twist == 20
  expect Plate(draw(4.0, eight)).settings.twist == 20
}

test "a plate takes its own rhythms, and not another plate's" {
  var plate = Plate(draw(4.0, eight))
  plate.set(Settings { tuning: plate.offers[1], drift: 5 })
  expect plate.settings == Settings { tuning: plate.offers[1], drift: 5 }

  tuned = copy plate
  slower = Plate(draw(5.0, t => eight(0.8 * t)))
  three =
    Plate(draw(6.0, t => circle(2000.0, t) + circle(900.0, -2.0 * t) + circle(600.0, 3.0 * t)))
  expect slower.offers[0].rhythm.text() == "1 : 2" and three.offers[0].rhythm.text() == "1 : 2 : 3"
  plate.set(Settings { tuning: each(slower, three).offers[0] })
  expect plate == tuned
}
