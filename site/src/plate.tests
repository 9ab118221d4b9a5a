import vectors { vec2 }
import ./example { Example }
import ./print { Print }
import ./testing/hands { adjusted_plate, circle, draw, eight }

test "a refused stroke stays as it was drawn, with no web and no rhythms" {
  stroke = draw(1.0, t => circle(2000.0, t))
  plate = Plate(stroke)
  artwork = Artwork.of(plate)
  expect artwork.hand == stroke.spots() and artwork.web == [] and artwork.frame == whole_sheet
  expect plate.offers == []
}

test "a small figure in a corner is brought to the middle of the frame" {
  stroke = draw(4.0, t => circle(1500.0, 1.5 * t) - vec2(3000.0, 3000.0))
  var plate = Plate(stroke)
  plate.set(Settings { ..plate.settings, drift: 0 })
  frame = Artwork.of(plate).frame
  expect (frame.size - 3600).abs() < 30
  expect (frame.left - 200).abs() < 30 and (frame.top - 200).abs() < 30
}

test "a zigzag starts with half a turn of twist, and loops and eights with a little" {
  expect Plate(draw(3.0, t => vec2(circle(2000.0, 3.0 * t).x, 0.0))).settings.twist == 180
  expect Plate(draw(3.0, t => vec2(0.1, 1.0) * circle(2000.0, 3.0 * t).x)).settings.twist == 180
  expect Plate(draw(3.0, t => circle(2000.0, 2.0 * t))).settings.twist == 20
  expect Plate(draw(4.0, eight)).settings.twist == 20
}

test "a plate takes its own rhythms, and not another plate's" {
  var plate = Plate(draw(4.0, eight))
  plate.set(Settings { tuning: plate.offers[1], drift: 5 })
  expect plate.settings == Settings { tuning: plate.offers[1], drift: 5 }

  tuned = copy plate
  slower = Plate(draw(5.0, t => eight(0.8 * t)))
  three =
    Plate(draw(6.0, t => circle(2000.0, t) + circle(900.0, -2.0 * t) + circle(600.0, 3.0 * t)))
  expect slower.offers[0].rhythm.text() == "1 : 2" and three.offers[0].rhythm.text() == "1 : 2 : 3"
  plate.set(Settings { tuning: each(slower, three).offers[0] })
  expect plate == tuned
}

test "Web only takes the hand's line out of a file, and leaves the web's as they were" (
  example: Example,
  adjustment: Adjustment?,
) {
  set_time_limit(2m)
  var plate = Plate(example.stroke())
  if adjustment is some(made) { plate.adjust(made) }
  whole = Print.of(plate)
  plate.set_web_only(true)
  expect Print.of(plate).lines.map(line => (line.path, line.color, line.opacity))
    == whole.lines[1..].map(line => (line.path, line.color, line.opacity))

  plate.set_web_only(false)
  expect Print.of(plate) == whole
}

test "a tiny web that's shown alone is enlarged no further than any other" {
  var plate = adjusted_plate(
    draw(5.0, t => circle(if t < 1.0 { 2500.0 } else { 400.0 }, t * 2.0)),
    [:change(0, :size(1)), :change(1, :size(1))],
  )

  expect Artwork.of(plate).frame.size > 5000
  plate.set_web_only(true)
  expect Artwork.of(plate).frame.size == 2500
}

test "Web only leaves a refused stroke as it is, on the sheet or off it" {
  radius = each(2000.0, 7000.0)
  stroke = draw(1.0, t => circle(radius, t))
  expect Print.of(Plate(stroke, is_web_only: true)) == Print.of(Plate(stroke))
}
