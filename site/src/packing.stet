// Packs whole numbers into bytes, so that a small number takes few of them.
//
// A number's sign goes in its lowest bit, and then it's written seven bits to a byte, from the low
// end. Every byte but the last has its top bit set.

part proofs/packing

// Four bytes are enough for any number that a plate has.
pub spec fn is_packable(number: Int) -> Bool { -(1 << 27) <= number < 1 << 27 }

pub fn pack(numbers: [Int]) -> List<u8> {
  claim result == packed(numbers)

  var bytes = List<u8>()
  for number in numbers { put(edit bytes, number) }
  bytes
}

fn put(edit bytes: List<u8>, number: Int) {
  claim bytes == old bytes + bytes_of(folded(number))

  var rest = if number < 0 { -2 * number - 1 } else { 2 * number }
  while rest >= 128 {
    // What's been written and what's left make up the whole number.
    invariant rest >= 0 and bytes + bytes_of(rest) == old bytes + bytes_of(folded(number))

    bytes.push(u8(rest % 128 + 128))
    rest /= 128
  }

  bytes.push(u8(rest))
}

// Stops at the first number that's cut short or too long.
pub fn unpack(bytes: [u8]) -> List<Int> {
  claim result == numbers_of(bytes)

  var numbers = List<Int>(), at = 0
  while first_number(bytes[at..]) is some((number, size)) {
    invariant 0 <= at <= bytes.size and numbers + numbers_of(bytes[at..]) == numbers_of(bytes)

    numbers.push(number)
    at += size
  }

  numbers
}

// The number that the bytes start with, and how many of them it takes.
fn first_number(bytes: [u8]) -> (Int, Int)? {
  claim never panics
  claim if result is some((_, size)) { 1 <= size <= bytes.size }

  var folded = 0
  for place in 0..4 {
    byte = try bytes.get(place)
    folded += Int(byte % 128) << (7 * place)
    if byte < 128 {
      return (if folded % 2 == 0 { folded / 2 } else { -(folded + 1) / 2 }, place + 1)
    }
  }

  none
}

spec fn folded(number: Int) -> Int {
  if number < 0 { -2 * number - 1 } else { 2 * number }
}

spec fn bytes_of(rest: Int) -> [u8] {
  decreases max(rest, 0)

  if rest < 128 { [u8(max(rest, 0))] } else { [u8(rest % 128 + 128)] + bytes_of(rest / 128) }
}

spec fn packed(numbers: [Int]) -> [u8] { numbers.flat_map(number => bytes_of(folded(number))) }

spec fn numbers_of(bytes: [u8]) -> [Int] {
  decreases bytes.size

  (number, size) = first_number(bytes) else return []
  [number] + numbers_of(bytes[size..])
}

pub proof fn numbers_come_back(numbers: [Int]) {
  require every number in numbers { is_packable(number) }
  claim if pack(numbers) returns bytes and unpack(bytes) returns read { read == numbers }

  if packed(numbers).size <= Size.max_items() { all_come_back(numbers) }
}

expect pack([0, -1, 63, 64, 1000]) == [0, 1, 126, 128, 1, 208, 15]
expect unpack([2, 128]) == [1]
expect unpack([2, 128, 128, 128, 128, 0, 2]) == [1]
