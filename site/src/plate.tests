import vectors { vec2 }
import ./hands { circle, draw, eight }

test "a refused stroke stays as it was drawn, with no web and no rhythms" {
  stroke = draw(1.0, t => circle(2000.0, t))
  plate = Plate(stroke, Settings {})
  artwork = Artwork.of(plate)
  expect artwork.hand == stroke.spots() and artwork.web == [] and artwork.frame == whole_sheet
  expect plate.offers() == []
}

test "a small figure in a corner is brought to the middle of the frame" {
  stroke = draw(4.0, t => circle(1500.0, 1.5 * t) - vec2(3000.0, 3000.0))
  frame = Artwork.of(Plate(stroke, Settings { drift: 0 })).frame
  expect (frame.size - 3600).abs() < 30
  expect (frame.left - 200).abs() < 30 and (frame.top - 200).abs() < 30
}

test "a new plate keeps the sliders and drops the rhythm" {
  tuning = Plate(draw(4.0, eight), Settings {}).offers()[0]
  plate = Plate(draw(4.0, t => circle(2000.0, t)), Settings { tuning, twist: -40 })
  expect plate.settings == Settings { twist: -40 }
}
