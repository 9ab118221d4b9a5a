test "whatever can be set reads back from its text" {
  dial = each(Dial.all)
  for amount in dial.least..=dial.most {
    expect dial.read(dial.text(amount)) == dial.change_to(amount)
  }
}

test "a number can be typed in any plain way" {
  expect Dial.speed.read(each("1.5", "1.50", "1.500", " 1.5hz ", "1,5")) == Change.speed(150)
  expect Dial.speed.read(".1") == Change.speed(10) and Dial.speed.read("8") == Change.speed(800)
  expect Dial.size.read(each("30", "30.0", "30 %")) == Change.size(30)
  expect Dial.timing.read("0") == Change.timing(0)
}

test "what's typed is refused unless it's a number that's in range and on a step" {
  expect Dial.speed.read(each("0", "0.09", "8.01", "1.234", "-1", "fast", "", "1,000", "1.5%"))
    is none
  expect Dial.size.read(each("0", "101", "20.5", "2 0", "99999999999999999999")) is none
  expect Dial.timing.read(each("360", "-1", "0.5", "°")) is none
}

expect Dial.all.map(dial => dial.range()) == [
  "Speed goes from 0.10 Hz to 8.00 Hz, in hundredths.",
  "Size goes from 1% to 100%, in whole numbers.",
  "Timing goes from 0° to 359°, in whole numbers.",
]
