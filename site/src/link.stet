// Packs a plate into text for an address. Only the stroke and what was set are sent, and whoever
// opens the link fits the pendulums again.
//
// The text is a list of whole numbers, in base64. They are the format's version, the ink, the three
// sliders, the rhythm's terms, and then each sample as a move from the one before. Each list has
// its size in front, so that a link which was cut short is noticed. A plate with Web only on has a
// version of its own, and is otherwise written in the same way.
//
// If any pendulum is set, all of that comes after a second version, the count of the pendulums, and
// six numbers for each.
import codec
import ./ink { Ink }
import ./move_by_turns { cut_by_turns }
import ./packing { is_packable, pack, unpack }
import ./plate { Plate }
import ./rhythm { Speed, Tuning }
import ./setup { Degrees, Hundredths, Pendulum, Percent, SetSpeed, is_possible }
import ./sliders { Drift, Length, Settings, Twist }
import ./spot { Coordinate, Spot }
import ./stroke { Sample, Stroke }
import ./swing { Manner }
import ./verdict { Fit }

const version = 1
const version_with_setup = 2
const version_web_only = 3

// Stands for something that a pendulum doesn't have, or that isn't set.
const blank = -1

// A link may name a rhythm that its stroke isn't offered, since the fit can change between
// versions.
pub data Opened { plate: Plate, has_lost_rhythm: Bool }

pub fn encode(plate: Plate) -> Text { codec.base64_url(pack(numbers_for_link(plate))) }

// Gives none for text that isn't a whole link, or that sets something impossible.
pub fn decode(text: Str) -> Opened? { read_link(unpack(try codec.from_base64(text))) }

// A link brings back the very plate that it was copied from.
pub proof fn comes_back(plate: Plate) {
  require plate.stroke.samples.size <= 100_000_000
  claim if encode(plate) returns text and decode(text) returns opened {
    identical(opened, some(Opened { plate, has_lost_rhythm: false }))
  }

  if numbers_for_link(plate) returns numbers { packing.numbers_come_back(numbers) }
}

fn numbers_for_link(plate: Plate) -> List<Int> {
  claim spells_link(result, plate)
  claim if plate.stroke.samples.size <= 100_000_000 {
    every number in result { is_packable(number) }
  }

  pendulums = plate.setup else return numbers_for(plate)
  var numbers: List<Int> = [version_with_setup, pendulums.size]
  for pendulum in pendulums { numbers.extend(numbers_for_pendulum(pendulum)) }
  numbers + numbers_for(plate)
}

fn numbers_for_pendulum(pendulum: Pendulum) -> [Int; 6] {
  [
    pendulum.origin else blank,
    if pendulum.speed is some(:chosen(speed)) { speed } else { blank },
    if pendulum.speed is some(:tidied(speed)) { speed } else { blank },
    if pendulum.size is some(size) { size } else { blank },
    if pendulum.timing is some(timing) { timing } else { blank },
    if pendulum.manner is some(manner) { Int(manner) } else { blank },
  ]
}

fn numbers_for(plate: Plate) -> List<Int> {
  claim spells(result, plate)
  claim if plate.stroke.samples.size <= 100_000_000 {
    every number in result { is_packable(number) }
  }

  Settings { tuning, length, drift, twist } = plate.settings
  terms = terms_of(tuning)
  format = if plate.is_web_only { version_web_only } else { version }
  var numbers: List<Int> = [format, Int(plate.ink), length, drift, twist, terms.size]
  numbers.extend(terms)
  numbers.extend(numbers_for_stroke(plate.stroke))
  numbers
}

fn terms_of(tuning: read Tuning?) -> List<Int> {
  (tuning?.rhythm.terms else []).map(term => Int(term))
}

fn numbers_for_stroke(stroke: Stroke) -> List<Int> {
  claim spells_samples(result, stroke.samples)
  claim result[0] == stroke.samples.size and every number in result[1..] { is_packable(number) }

  var numbers: List<Int> = [stroke.samples.size]
  var last = Spot { x: 0, y: 0 }
  for at, sample in stroke.samples {
    invariant last == spot_before(stroke.samples, at)

    numbers.push(sample.spot.x - last.x)
    numbers.push(sample.spot.y - last.y)
    numbers.push(sample.gap_ms)
    last = sample.spot
  }

  numbers
}

fn read_link(numbers: [Int]) -> Opened? {
  claim every sent: Plate {
    if spells_link(numbers, sent) {
      identical(result, some(Opened { plate: sent, has_lost_rhythm: false }))
    }
  }

  if numbers.first() != version_with_setup { return read_plate(numbers, none) }
  count = try numbers.get(1)
  if not (0 <= count <= (numbers.size - 2) / 6) { return none }
  var pendulums = List<Pendulum>()
  for i in 0..count {
    invariant every sent: Plate {
      if spells_link(numbers, sent) { sent.setup is some(all) and pendulums == all[..i] }
    }

    pendulums.push(try read_pendulum(numbers[2 + 6 * i..8 + 6 * i]))
  }

  read_plate(numbers[2 + 6 * count..], pendulums)
}

fn read_pendulum(numbers: [Int]) -> Pendulum? {
  claim every sent: Pendulum {
    (result == sent) == (numbers == numbers_for_pendulum(sent)[..] and sent.origin != blank)
  }

  [origin, chosen, tidied, size, timing, manner] = numbers else return none
  var pendulum = Pendulum { origin: none }
  if origin != blank { pendulum.origin = origin }
  if chosen != blank and tidied != blank { return none }
  if chosen != blank { pendulum.speed = SetSpeed.chosen(try Hundredths.of(chosen)) }
  if tidied != blank { pendulum.speed = SetSpeed.tidied(try Speed.of(tidied)) }
  if size != blank { pendulum.size = try Percent.of(size) }
  if timing != blank { pendulum.timing = try Degrees.of(timing) }
  if manner != blank { pendulum.manner = try Manner.all.get(manner) }
  pendulum
}

fn read_plate(numbers: [Int], setup: List<Pendulum>?) -> Opened? {
  claim every sent: Plate {
    if spells(numbers, sent) and sent.setup == setup {
      identical(result, some(Opened { plate: sent, has_lost_rhythm: false }))
    }
  }

  // The plate has the rhythm that the link names, unless that's said to be lost. Then it has none.
  claim if result is some(opened) {
    named = numbers[6..6 + numbers[5]]
    tuning = opened.plate.settings.tuning
    opened.has_lost_rhythm == ((tuning?.rhythm.terms else []).map(term => Int(term)) != named)
      and (not opened.has_lost_rhythm or tuning is none)
  }

  if numbers.size < 6 { return none }
  is_web_only = numbers[0] == version_web_only
  if numbers[0] != version and not is_web_only { return none }
  ink = try Ink.all.get(numbers[1])
  length = try Length.of(numbers[2])
  drift = try Drift.of(numbers[3])
  twist = try Twist.of(numbers[4])
  if not (0 <= numbers[5] <= numbers.size - 6) { return none }
  terms = numbers[6..6 + numbers[5]]
  var plate = Plate(try read_stroke(numbers[6 + terms.size..]), ink: ink, is_web_only: is_web_only)
  if setup is some(pendulums) and not plate.set_up(pendulums) {
    if not has_false_third(plate, pendulums) { return none }

    // If that leaves only one, the plate stays as it was drawn.
    _ = plate.set_up(pendulums.filter(pendulum => pendulum.origin != 2))
  }

  // A link can only choose from the rhythms that its pendulums are offered.
  tuning = offer_named(plate, terms)
  prove every sent: Plate {
    if spells(numbers, sent) and sent.setup == setup {
      plate.stroke == sent.stroke and plate.offers == sent.offers
    }
  }

  prove every sent: Plate {
    if spells(numbers, sent) and sent.setup == setup {
      terms == terms_of(sent.settings.tuning) and tuning == sent.settings.tuning
    }
  }

  plate.set(Settings { tuning, length, drift, twist })
  Opened { plate, has_lost_rhythm: tuning is none and not terms.is_empty() }
}

fn offer_named(plate: Plate, terms: [Int]) -> Tuning? {
  claim if result is some(tuning) { plate.offers.has(tuning) and terms_of(tuning) == terms }
  claim every sent: Plate {
    if sent.offers == plate.offers and terms_of(sent.settings.tuning) == terms {
      result == sent.settings.tuning
    }
  }

  plate.offers.first_where(tuning => terms_of(tuning) == terms)
}

// An earlier version could take a move at either end for a third pendulum, and its links still
// open.
fn has_false_third(plate: Plate, pendulums: [Pendulum]) -> Bool {
  :fitted(fit) = plate.verdict else return false
  of_three = Fit { ..fit, swings: List.filled(3, fit.swings[0]) }
  is_possible(pendulums, of_three) and cut_by_turns(plate.stroke).cut is not none
}

fn read_stroke(numbers: [Int]) -> Stroke? {
  claim every sent: Stroke {
    if spells_samples(numbers, sent.samples) { result == sent }
  }

  count = try numbers.first()
  if not (1 <= count <= (numbers.size - 1) / 3) { return none }

  // The first sample's gap is always zero.
  var stroke = Stroke(try spot_after(Spot { x: 0, y: 0 }, numbers[1], numbers[2]))
  for i in 1..count {
    invariant every sent: Stroke {
      if spells_samples(numbers, sent.samples) { stroke.samples == sent.samples[..i] }
    }

    at = 1 + 3 * i
    stroke.move_to(try spot_after(stroke.end(), numbers[at], numbers[at + 1]), numbers[at + 2])
  }

  stroke
}

fn spot_after(last: Spot, right: Int, down: Int) -> Spot? {
  Spot { x: try Coordinate.of(last.x + right), y: try Coordinate.of(last.y + down) }
}

// Whether these are the numbers in the link to a plate.
spec fn spells_link(numbers: [Int], plate: Plate) -> Bool {
  pendulums = plate.setup else return spells(numbers, plate)
  numbers.size >= 2 + 6 * pendulums.size
    and numbers[..2] == [2, pendulums.size]
    and (every i, pendulum in pendulums {
      numbers[2 + 6 * i..8 + 6 * i] == numbers_for_pendulum(pendulum)[..]
    })
    and spells(numbers[2 + 6 * pendulums.size..], plate)
}

// The same, for all but its pendulums.
spec fn spells(numbers: [Int], plate: Plate) -> Bool {
  Settings { tuning, length, drift, twist } = plate.settings
  terms = (tuning?.rhythm.terms else []).map(term => Int(term))
  format = if plate.is_web_only { 3 } else { 1 }
  numbers.size >= 6 + terms.size
    and numbers[..6] == [format, Int(plate.ink), length, drift, twist, terms.size]
    and numbers[6..6 + terms.size] == terms
    and spells_samples(numbers[6 + terms.size..], plate.stroke.samples)
}

spec fn spells_samples(numbers: [Int], samples: [Sample]) -> Bool {
  numbers.size == 1 + 3 * samples.size
    and numbers[0] == samples.size
    and every i in 0..samples.size { spells_sample(numbers, samples, i) }
}

spec fn spells_sample(numbers: [Int], samples: [Sample], i: Int) -> Bool {
  0 <= i < samples.size
    and 3 * i + 3 < numbers.size
    and numbers[3 * i + 1] == samples[i].spot.x - spot_before(samples, i).x
    and numbers[3 * i + 2] == samples[i].spot.y - spot_before(samples, i).y
    and numbers[3 * i + 3] == samples[i].gap_ms
}

spec fn spot_before(samples: [Sample], i: Int) -> Spot {
  samples.get(i - 1)?.spot else Spot { x: 0, y: 0 }
}
