// Packs a plate into text for an address. Only the stroke and the settings are sent, and whoever
// opens the link fits the pendulums again.
//
// The text is a list of whole numbers, in base64. They are the format's version, the ink, the three
// sliders, the rhythm's terms, and then each sample as a move from the one before. Each list has
// its size in front, so that a link which was cut short is noticed.
import codec
import ./ink { Ink }
import ./machine { Drift, Length, Settings, Twist }
import ./plate { Plate }
import ./spot { Coordinate, Spot }
import ./stroke { Stroke }

const version = 1

pub data Shared { plate: Plate, ink: Ink }

pub fn encode(shared: Shared) -> Text {
  Settings { tuning, length, drift, twist } = shared.plate.settings
  terms = tuning?.rhythm.terms else []
  samples = shared.plate.stroke.samples
  var bytes = List<u8>()
  for number in [version, Int(shared.ink), length, drift, twist, terms.size] {
    put(edit bytes, number)
  }

  for term in terms { put(edit bytes, term) }
  put(edit bytes, samples.size)

  var last = Spot { x: 0, y: 0 }
  for sample in samples {
    put(edit bytes, sample.spot.x - last.x)
    put(edit bytes, sample.spot.y - last.y)
    put(edit bytes, sample.gap_ms)
    last = sample.spot
  }

  codec.base64_url(bytes)
}

// Gives none for text that isn't a whole link.
pub fn decode(text: Str) -> Shared? {
  var reader = Reader { bytes: try codec.from_base64(text) }
  if reader.next() != version { return none }
  ink = try Ink.all.get(try reader.next())
  length = try Length.of(try reader.next())
  drift = try Drift.of(try reader.next())
  twist = try Twist.of(try reader.next())
  var terms = List<Int>()
  for _ in 0..try reader.next() { terms.push(try reader.next()) }

  var plate = Plate(try reader.stroke())

  // A link can only choose from the rhythms that its stroke is offered.
  tuning =
    copy plate.offers.first_where(tuning => tuning.rhythm.terms.map(term => Int(term)) == terms)
  plate.set(Settings { tuning, length, drift, twist })
  Shared { plate, ink }
}

// A number's sign goes in its lowest bit, and then it's written seven bits to a byte, from the low
// end. Every byte but the last has its top bit set.
fn put(edit bytes: List<u8>, number: Int) {
  var rest = if number < 0 { -2 * number - 1 } else { 2 * number }
  while rest >= 128 {
    bytes.push(u8(rest % 128 + 128))
    rest /= 128
  }

  bytes.push(u8(rest))
}

data Reader { bytes: List<u8>, at: Int = 0 }

// Four bytes are enough for any number that a plate has.
fn Reader.next(edit self) -> Int? {
  var folded = 0
  for place in 0..4 {
    byte = try @bytes.get(@at)
    @at += 1
    folded += Int(byte % 128) << (7 * place)
    if byte < 128 {
      return if folded % 2 == 0 { folded / 2 } else { -(folded + 1) / 2 }
    }
  }

  none
}

fn Reader.stroke(edit self) -> Stroke? {
  count = try @next()
  var stroke = Stroke(try @spot_after(Spot { x: 0, y: 0 }))

  // The first sample's gap is always zero.
  _ = try @next()
  for _ in 1..count {
    spot = try @spot_after(stroke.end())
    stroke.move_to(spot, try @next())
  }

  stroke
}

fn Reader.spot_after(edit self, last: Spot) -> Spot? {
  x = try Coordinate.of(last.x + try @next())
  y = try Coordinate.of(last.y + try @next())
  Spot { x, y }
}
