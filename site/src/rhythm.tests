fn tunings(drawn: [Speed]) -> List<Tuning> { offers(drawn, drawn.map(speed => Int(speed))) }

fn offered(drawn: [Speed]) -> List<Text> { tunings(drawn).map(tuning => tuning.rhythm.text()) }

expect Rhythm.of([2, 4]) is none
expect Rhythm.of([6, 9, 15]) is none
expect Rhythm.of([13, 13]) is none
expect Rhythm.of([]) is none

// Each pair here has a common divisor, but the three together have none.
expect Rhythm.of([6, 10, 15])?.text() == "6 : 10 : 15"

test "the simplest near rhythm comes first" {
  expect offered([1000, 2030])[0] == "1 : 2"
  expect offered([1400, 2080])[0] == "2 : 3"
  expect offered([1500, 1510])[0] == "1 : 1"
  expect offered([510, 1490, 2520])[0] == "1 : 3 : 5"
}

test "the change is shared between the pendulums" {
  // A unit of 1,048 hurries the first by 4.8%, and slows the second by 4.7%.
  tuning = tunings([1000, 2200])[0]
  expect tuning.speeds == [1048, 2096]
  expect tuning.change_from([1000, 2200]).is_near(0.048, 1e-9)
}

test "speeds that are far apart have no rhythm near them" { expect offered([100, 5000]) == [] }

type HandSpeed = Int where 400 <= it <= 6000

test "any two speeds of a hand are offered rhythms, and none twice" (a: HandSpeed, b: HandSpeed) {
  texts = offered([min(a, b), max(a, b)])
  expect 1 <= texts.size <= 4
  expect Set.of(texts).size == texts.size
}

test "what's shown reads back in lowest terms" (a: HandSpeed, b: HandSpeed, c: HandSpeed) {
  drawn: List<Speed> = [a, b, c]
  for text in offered(drawn.sorted()) {
    var divisor = 0
    for word in text.split(':') { divisor = divisor.gcd(word.trim().to_int() else 0) }
    expect divisor == 1
  }
}

test "a rhythm that's only just within reach is offered" {
  // The fairest unit rounds to 316, and 315 is the only one that's within 10% of both.
  expect tunings([350, 1436]).any(tuning => tuning.speeds == [315, 1575])
}

test "a rhythm's terms are in the pendulums' order" {
  expect offered([1500, 1000]) == ["3 : 2", "4 : 3", "5 : 3", "7 : 5"]
  expect offered([1490, 2520, 510])[0] == "3 : 5 : 1"
}

test "of two speeds that are shown alike, the later counts as faster" {
  texts = offers([each(998, 1000, 1002), 1000], [100, 100]).map(tuning => tuning.rhythm.text())
  expect texts == ["1 : 1", "5 : 6", "6 : 7", "7 : 8"]
}

// With so few speeds, there are many ties.
type Quarters = Int where 1 <= it <= 12

test "the same rhythms are offered wherever the pendulums hang" (
  a: Quarters,
  b: Quarters,
  c: Quarters,
) {
  drawn = [a, b, c].map(quarters => Speed(250 * quarters))
  slowest_first = [0, 1, 2].sorted_by(i => drawn[i])
  expect tunings(drawn).map(tuning => slowest_first.map(i => tuning.speeds[i]))
    == tunings(drawn.sorted()).map(tuning => tuning.speeds)
}
