import ./frame { whole_sheet }
import ./plate { Plate }

test "each example stays on the sheet, and is offered the rhythm that it was made from" {
  expect Example.all.all(example => example.stroke().spots().all(spot => whole_sheet.holds(spot)))
  rhythms = Example.all.map(example => Plate(example.stroke()).offers()[0].rhythm.text())
  expect rhythms == ["1 : 1", "1 : 2", "2 : 3", "2 : 3", "1 : 2"]
}
