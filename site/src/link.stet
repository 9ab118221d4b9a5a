// Packs a plate into text for an address. Only the stroke and what was set are sent, and whoever
// opens the link fits the pendulums again.
//
// The text is these whole numbers, in base64. Each list has its size in front, so that a link which
// was cut short is noticed.
// - If any pendulum is set, `setup_tag` and then a list of the pendulums, with six numbers for
//   each.
// - A tag that says whether Web only is on.
// - The ink, and the three sliders.
// - A list of the rhythm's terms.
// - A list of the stroke's samples, each as a step from the one before and its gap.
import codec
import ./ink { Ink }
import ./old_links { without_false_third }
import ./packing { is_packable, pack, unpack }
import ./plate { Plate }
import ./rhythm { Speed, Tuning }
import ./setup { Degrees, Hundredths, Pendulum, Percent, SetSpeed }
import ./sliders { Drift, Length, Settings, Twist }
import ./spot { Coordinate, Spot }
import ./stroke { Sample, Stroke }
import ./swing { Manner }

// Links that have been sent hold these, so they can't change. No two are alike, so a link's first
// number shows whether it has a setup.
const setup_tag = 2
const with_scribble_tag = 1
const web_only_tag = 3

const numbers_per_pendulum = 6

// Stands for something that a pendulum doesn't have, or that isn't set.
const blank = -1

// A link may name a rhythm that its stroke isn't offered, since the fit can change between
// versions.
pub data Opened { plate: Plate, has_lost_rhythm: Bool }

pub fn encode(plate: Plate) -> Text { codec.base64_url(pack(numbers_for_link(plate))) }

// Gives none for text that isn't a whole link, or that sets something impossible.
pub fn decode(text: Str) -> Opened? { read_link(unpack(try codec.from_base64(text))) }

// A link brings back the very plate that it was copied from.
pub proof fn comes_back(plate: Plate) {
  require plate.stroke.samples.size <= 100_000_000
  claim if encode(plate) returns text and decode(text) returns opened {
    identical(opened, some(Opened { plate, has_lost_rhythm: false }))
  }

  if numbers_for_link(plate) returns numbers { packing.numbers_come_back(numbers) }
}

fn numbers_for_link(plate: Plate) -> List<Int> {
  claim spells_link(result, plate)
  claim if plate.stroke.samples.size <= 100_000_000 {
    every number in result { is_packable(number) }
  }

  pendulums = plate.setup else return numbers_for(plate)
  var numbers: List<Int> = [setup_tag, pendulums.size]
  for pendulum in pendulums { numbers.extend(numbers_for_pendulum(pendulum)) }
  numbers + numbers_for(plate)
}

fn numbers_for_pendulum(pendulum: Pendulum) -> [Int; numbers_per_pendulum] {
  [
    pendulum.origin else blank,
    if pendulum.speed is some(:chosen(speed)) { speed } else { blank },
    if pendulum.speed is some(:tidied(speed)) { speed } else { blank },
    if pendulum.size is some(size) { size } else { blank },
    if pendulum.timing is some(timing) { timing } else { blank },
    if pendulum.manner is some(manner) { Int(manner) } else { blank },
  ]
}

fn numbers_for(plate: Plate) -> List<Int> {
  claim spells(result, plate)
  claim if plate.stroke.samples.size <= 100_000_000 {
    every number in result { is_packable(number) }
  }

  Settings { tuning, length, drift, twist } = plate.settings
  terms = terms_of(tuning)
  tag = if plate.is_web_only { web_only_tag } else { with_scribble_tag }
  var numbers: List<Int> = [tag, Int(plate.ink), length, drift, twist, terms.size]
  numbers.extend(terms)
  numbers.extend(numbers_for_stroke(plate.stroke))
  numbers
}

fn terms_of(tuning: read Tuning?) -> List<Int> {
  (tuning?.rhythm.terms else []).map(term => Int(term))
}

fn numbers_for_stroke(stroke: Stroke) -> List<Int> {
  claim spells_samples(result, stroke.samples)
  claim result[0] == stroke.samples.size and every number in result[1..] { is_packable(number) }

  var numbers: List<Int> = [stroke.samples.size]
  var last = Spot { x: 0, y: 0 }
  for at, sample in stroke.samples {
    invariant last == spot_before(stroke.samples, at)

    numbers.push(sample.spot.x - last.x)
    numbers.push(sample.spot.y - last.y)
    numbers.push(sample.gap_ms)
    last = sample.spot
  }

  numbers
}

// What a link says, before its stroke has been fitted. The `settings` have no tuning yet.
data Contents {
  stroke: Stroke,
  setup: List<Pendulum>?,
  terms: List<Int>,
  settings: Settings,
  ink: Ink,
  is_web_only: Bool,
}

fn read_link(numbers: [Int]) -> Opened? {
  claim every sent: Plate {
    if spells_link(numbers, sent) {
      identical(result, some(Opened { plate: sent, has_lost_rhythm: false }))
    }
  }

  // The plate has the rhythm that the link names, unless that's said to be lost. Then it has none.
  claim if result is some(opened) {
    has_rhythm_or_says_so(opened, terms_in(after_setup(numbers)))
  }

  var reader = Reader { numbers }
  setup = if reader.skip(setup_tag) { some(try read_setup(edit reader)) } else { none }
  open(try read_contents(reader.unread(), setup))
}

// Fits the stroke again, and sets the plate as the link says.
fn open(contents: Contents) -> Opened? {
  claim every sent: Plate {
    if describes(contents, sent) {
      identical(result, some(Opened { plate: sent, has_lost_rhythm: false }))
    }
  }

  claim if result is some(opened) { has_rhythm_or_says_so(opened, contents.terms) }

  var plate = Plate(contents.stroke, ink: contents.ink, is_web_only: contents.is_web_only)
  if contents.setup is some(pendulums) and not plate.set_up(pendulums) {
    // If the rescue leaves only one pendulum, the plate stays as it was drawn.
    rescued = try without_false_third(plate, pendulums)
    _ = plate.set_up(rescued)
  }

  // A link can only choose from the rhythms that its pendulums are offered.
  tuning = offer_named(plate, contents.terms)
  prove every sent: Plate {
    if describes(contents, sent) { plate.stroke == sent.stroke and plate.offers == sent.offers }
  }

  plate.set(Settings { ..contents.settings, tuning })
  Opened { plate, has_lost_rhythm: tuning is none and not contents.terms.is_empty() }
}

fn offer_named(plate: Plate, terms: [Int]) -> Tuning? {
  claim if result is some(tuning) { plate.offers.has(tuning) and terms_of(tuning) == terms }
  claim every sent: Plate {
    if sent.offers == plate.offers and terms_of(sent.settings.tuning) == terms {
      result == sent.settings.tuning
    }
  }

  plate.offers.first_where(tuning => terms_of(tuning) == terms)
}

fn read_setup(edit reader: Reader) -> List<Pendulum>? {
  proved require reader.at == 1
  claim reader.numbers == old reader.numbers
  claim if result is some(pendulums) {
    pendulums.size == reader.numbers[1] and reader.at == 2 + 6 * pendulums.size
  }

  claim every sent: Plate {
    if spells_link(reader.numbers, sent) and sent.setup is not none { result == sent.setup }
  }

  var pendulums = List<Pendulum>()
  for i in 0..try reader.count() {
    invariant reader.numbers == old reader.numbers
      and reader.at == 2 + 6 * i
      and pendulums.size == i
    invariant every sent: Plate {
      if spells_link(reader.numbers, sent) and sent.setup is some(all) { pendulums == all[..i] }
    }

    pendulums.push(try read_pendulum(try reader.several(numbers_per_pendulum)))
  }

  pendulums
}

fn read_pendulum(numbers: [Int]) -> Pendulum? {
  claim every sent: Pendulum {
    (result == sent) == (numbers == numbers_for_pendulum(sent)[..] and sent.origin != blank)
  }

  [origin, chosen, tidied, size, timing, manner] = numbers else return none
  var pendulum = Pendulum { origin: none }
  if origin != blank { pendulum.origin = origin }
  if chosen != blank and tidied != blank { return none }
  if chosen != blank { pendulum.speed = SetSpeed.chosen(try Hundredths.of(chosen)) }
  if tidied != blank { pendulum.speed = SetSpeed.tidied(try Speed.of(tidied)) }
  if size != blank { pendulum.size = try Percent.of(size) }
  if timing != blank { pendulum.timing = try Degrees.of(timing) }
  if manner != blank { pendulum.manner = try Manner.all.get(manner) }
  pendulum
}

// Reads all that follows the setup.
fn read_contents(numbers: [Int], setup: List<Pendulum>?) -> Contents? {
  claim every sent: Plate {
    if spells(numbers, sent) and sent.setup == setup {
      result is some(contents) and describes(contents, sent)
    }
  }

  claim if result is some(contents) { contents.terms == terms_in(numbers) }

  var reader = Reader { numbers }
  is_web_only = reader.skip(web_only_tag)
  if not is_web_only and not reader.skip(with_scribble_tag) { return none }
  ink = try Ink.all.get(try reader.next())
  length = try Length.of(try reader.next())
  drift = try Drift.of(try reader.next())
  twist = try Twist.of(try reader.next())
  term_count = try reader.count()
  terms: List<Int> = try reader.several(term_count)
  stroke = try read_stroke(reader.unread())
  Contents { stroke, setup, terms, settings: Settings { length, drift, twist }, ink, is_web_only }
}

fn read_stroke(numbers: [Int]) -> Stroke? {
  claim every sent: Stroke {
    if spells_samples(numbers, sent.samples) { result == sent }
  }

  var reader = Reader { numbers }
  count = try reader.count()
  if count == 0 { return none }

  // The first sample's gap is always zero.
  (start, _) = try read_sample(edit reader, Spot { x: 0, y: 0 })
  var stroke = Stroke(start)
  for i in 1..count {
    invariant reader.numbers == numbers and reader.at == 1 + 3 * i
    invariant every sent: Stroke {
      if spells_samples(numbers, sent.samples) { stroke.samples == sent.samples[..i] }
    }

    (spot, gap_ms) = try read_sample(edit reader, stroke.end())
    stroke.move_to(spot, gap_ms)
  }

  stroke
}

fn read_sample(edit reader: Reader, last: Spot) -> (Spot, Int)? {
  x = try Coordinate.of(last.x + try reader.next())
  y = try Coordinate.of(last.y + try reader.next())
  (Spot { x, y }, try reader.next())
}

// Takes a link's numbers in order. Each method gives none if there aren't enough left.
data Reader { numbers: [Int], at: Int = 0 } where 0 <= at <= numbers.size

fn Reader.unread(self) -> [Int] { @numbers[@at..] }

fn Reader.next(edit self) -> Int? {
  number = copy try @numbers.get(@at)
  @at += 1
  number
}

// The size in front of a list.
fn Reader.count(edit self) -> Size? { Size.of(try @next()) }

fn Reader.several(edit self, count: Size) -> List<Int>? {
  if count > @numbers.size - @at { return none }
  @at += count
  @numbers[@at - count..@at]
}

// Takes the next number only if it's this tag.
fn Reader.skip(edit self, tag: Int) -> Bool {
  if @numbers.get(@at) != tag { return false }
  @at += 1
  true
}

spec fn describes(contents: Contents, plate: Plate) -> Bool {
  contents.stroke == plate.stroke
    and contents.setup == plate.setup
    and contents.terms == (plate.settings.tuning?.rhythm.terms else []).map(term => Int(term))
    and contents.settings == Settings { ..plate.settings, tuning: none }
    and contents.ink == plate.ink
    and contents.is_web_only == plate.is_web_only
}

spec fn has_rhythm_or_says_so(opened: Opened, named: [Int]) -> Bool {
  tuning = opened.plate.settings.tuning
  opened.has_lost_rhythm == ((tuning?.rhythm.terms else []).map(term => Int(term)) != named)
    and (not opened.has_lost_rhythm or tuning is none)
}

spec fn after_setup(numbers: [Int]) -> [Int] {
  if numbers[0] == 2 { numbers[2 + 6 * numbers[1]..] } else { numbers }
}

spec fn terms_in(numbers: [Int]) -> [Int] { numbers[6..6 + numbers[5]] }

// Whether these are the numbers in the link to a plate.
spec fn spells_link(numbers: [Int], plate: Plate) -> Bool {
  pendulums = plate.setup else return spells(numbers, plate)
  numbers.size >= 2 + 6 * pendulums.size
    and numbers[..2] == [2, pendulums.size]
    and (every i, pendulum in pendulums {
      numbers[2 + 6 * i..8 + 6 * i] == numbers_for_pendulum(pendulum)[..]
    })
    and spells(numbers[2 + 6 * pendulums.size..], plate)
}

// The same, for all but its pendulums.
spec fn spells(numbers: [Int], plate: Plate) -> Bool {
  Settings { tuning, length, drift, twist } = plate.settings
  terms = (tuning?.rhythm.terms else []).map(term => Int(term))
  format = if plate.is_web_only { 3 } else { 1 }
  numbers.size >= 6 + terms.size
    and numbers[..6] == [format, Int(plate.ink), length, drift, twist, terms.size]
    and numbers[6..6 + terms.size] == terms
    and spells_samples(numbers[6 + terms.size..], plate.stroke.samples)
}

spec fn spells_samples(numbers: [Int], samples: [Sample]) -> Bool {
  numbers.size == 1 + 3 * samples.size
    and numbers[0] == samples.size
    and every i in 0..samples.size { spells_sample(numbers, samples, i) }
}

spec fn spells_sample(numbers: [Int], samples: [Sample], i: Int) -> Bool {
  0 <= i < samples.size
    and 3 * i + 3 < numbers.size
    and numbers[3 * i + 1] == samples[i].spot.x - spot_before(samples, i).x
    and numbers[3 * i + 2] == samples[i].spot.y - spot_before(samples, i).y
    and numbers[3 * i + 3] == samples[i].gap_ms
}

spec fn spot_before(samples: [Sample], i: Int) -> Spot {
  samples.get(i - 1)?.spot else Spot { x: 0, y: 0 }
}
