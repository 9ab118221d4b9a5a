import ./frame { whole_sheet }
import ./plate { Artwork, Plate }

test "each example stays on the sheet, and is offered the rhythm that it was made from" {
  expect Example.all.all(example => example.stroke().spots().all(spot => whole_sheet.holds(spot)))
  rhythms = Example.all.map(example => Plate(example.stroke()).offers[0].rhythm.text())
  expect rhythms == ["1 : 1", "1 : 2", "2 : 3", "2 : 3", "1 : 2"]
}

test "each example keeps its plate, as far as the sum of its web's spots can tell" {
  webs = Example.all.map(example => Artwork.of(Plate(example.stroke())).web)
  expect webs.map(web => (web.sum(spot => Int(spot.x)), web.sum(spot => Int(spot.y)))) == [
    (63_631_443, 61_006_694),
    (64_705_210, 62_223_435),
    (62_040_302, 63_718_923),
    (63_747_335, 62_137_495),
    (62_762_233, 63_273_318),
  ]
}
