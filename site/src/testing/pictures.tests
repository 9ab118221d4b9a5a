// Reads the pixels of a PNG that a canvas wrote, which has eight bits to a channel and isn't
// interlaced. The formats are those of RFC 2083 and RFC 1951.
import codec

// Red, green, blue and opacity.
pub type Color = [u8; 4]

pub type Picture { pub readonly width: Int, pub readonly height: Int, rows: List<u8> }

pub fn Picture.new(png: [u8]) -> Picture {
  expect png[1..4] == "PNG".bytes and png[24..29] == [8, 6, 0, 0, 0]
  var packed = List<u8>(), at = 8
  while png.be32(at) is some(size) {
    if png[at + 4..at + 8] == "IDAT".bytes { packed.extend(png[at + 8..at + 8 + size]) }
    at += 12 + size
  }

  var picture = Picture {
    width: Int(png.be32(16) else 0),
    height: Int(png.be32(20) else 0),
    rows: inflate(packed[2..]),
  }

  expect picture.rows.size == picture.height * picture.row_size()
  picture.undo_filters()
  picture
}

pub fn Picture.at(self, x: Int, y: Int) -> Color {
  i = y * @row_size() + 1 + 4 * x
  [@rows[i], @rows[i + 1], @rows[i + 2], @rows[i + 3]]
}

// Each row starts with a byte that says how its others were guessed from their neighbors.
fn Picture.row_size(self) -> Int { 1 + 4 * @width }

fn Picture.undo_filters(edit self) {
  size = @row_size()
  for start in 0..@rows.size by size {
    filter = @rows[start]
    for i in start + 1..start + size {
      left = if i > start + 4 { Int(@rows[i - 4]) } else { 0 }
      up = if start > 0 { Int(@rows[i - size]) } else { 0 }
      guess = match filter {
        0 => 0
        1 => left
        2 => up
        3 => (left + up) / 2
        else =>
          paeth(left, up, if start > 0 and i > start + 4 { Int(@rows[i - size - 4]) } else { 0 })
      }

      @rows[i] = u8.wrap(Int(@rows[i]) + guess)
    }
  }
}

fn paeth(left: Int, up: Int, corner: Int) -> Int {
  (from_left, from_up, from_corner) =
    ((up - corner).abs(), (left - corner).abs(), (left + up - 2 * corner).abs())
  if from_left <= min(from_up, from_corner) { return left }
  if from_up <= from_corner { up } else { corner }
}

data Bits { bytes: [u8], at: Int = 0 }

fn Bits.next(edit self, count: Int) -> Int {
  var number = 0
  for place in 0..count {
    number += ((Int(@bytes[@at / 8]) >> (@at % 8)) & 1) << place
    @at += 1
  }

  number
}

// A Huffman code: how many symbols take each number of bits, and the symbols in that order.
data Code { counts: List<Int>, symbols: List<Int> }

fn Code.new(lengths: [Int]) -> Code {
  used = List.filled_by(lengths.size, symbol => symbol).filter(symbol => lengths[symbol] > 0)
  Code {
    counts: List.filled_by(15, i => lengths.count(length => length == i + 1)),
    symbols: used.sorted_by(symbol => lengths[symbol]),
  }
}

fn Bits.symbol(edit self, code: Code) -> Int {
  var offset = 0, passed = 0
  for count in code.counts {
    offset = 2 * offset + @next(1)
    if offset < count { return code.symbols[passed + offset] }
    offset -= count
    passed += count
  }

  panic("no symbol has these bits")
}

// The code for bytes and lengths, and the one for distances.
fn Bits.codes(edit self, are_fixed: Bool) -> (Code, Code) {
  if are_fixed {
    fixed = List.filled(144, 8) + List.filled(112, 9) + List.filled(24, 7) + List.filled(8, 8)
    return (Code(fixed), Code(List.filled(30, 5)))
  }

  first_size = 257 + @next(5)
  second_size = 1 + @next(5)
  order = [16, 17, 18, 0, 8, 7, 9, 6, 10, 5, 11, 4, 12, 3, 13, 2, 14, 1, 15]
  var outer = List.filled(19, 0)
  for i in 0..4 + @next(4) { outer[order[i]] = @next(3) }
  code = Code(outer)
  var lengths = List<Int>()
  while lengths.size < first_size + second_size {
    symbol = @symbol(code)
    match symbol {
      16 => lengths.grow_by(3 + @next(2), lengths[lengths.size - 1])
      17 => lengths.grow_by(3 + @next(3), 0)
      18 => lengths.grow_by(11 + @next(7), 0)
      else => lengths.push(symbol)
    }
  }

  (Code(lengths[..first_size]), Code(lengths[first_size..]))
}

// Lengths and distances are in groups of symbols, each of which takes one more bit than the last.
fn Bits.amount(edit self, symbol: Int, group_size: Int) -> Int {
  extra = symbol / group_size - 1
  if extra <= 0 { symbol } else { ((group_size + symbol % group_size) << extra) + @next(extra) }
}

fn inflate(packed: [u8]) -> List<u8> {
  var bits = Bits { bytes: packed }, bytes = List<u8>()
  loop {
    is_last = bits.next(1) == 1
    kind = bits.next(2)
    if kind == 0 { bits.read_stored(edit bytes) } else { bits.read_coded(edit bytes, kind == 1) }
    if is_last { return bytes }
  }
}

fn Bits.read_stored(edit self, edit bytes: List<u8>) {
  @at = @at.round_up(8)
  for _ in 0..@next(32) % 65_536 { bytes.push(u8(@next(8))) }
}

fn Bits.read_coded(edit self, edit bytes: List<u8>, is_fixed: Bool) {
  (code, distances) = @codes(is_fixed)
  loop {
    symbol = @symbol(code)
    if symbol == 256 { return }
    if symbol < 256 {
      bytes.push(u8(symbol))
      continue
    }

    length = if symbol == 285 { 258 } else { 3 + @amount(symbol - 257, 4) }
    distance = 1 + @amount(@symbol(distances), 2)
    for _ in 0..length { bytes.push(bytes[bytes.size - distance]) }
  }
}

test "a picture that has a row for each filter reads back" {
  png = codec.from_base64("""
    iVBORw0KGgoAAAANSUhEUgAAAAMAAAAFCAYAAACAcVaiAAAARElEQVR4AWJgOMHwPwqItwAxI/sCIIfBlwGEmdhv
    MDCw3/AF4lkMzHwiDA2Gb2YxGL4BAAAA//9zZGABywCVsDOYMAAAv1ASC1T1u7cAAAAASUVORK5CYII=
    """)

  picture = Picture(png else [])
  (x, y) = (each(0..3), each(0..5))
  expect picture.at(x, y) == [u8(90 * x + 7 * y), u8(200 - 40 * y), u8.wrap(77 * x * y), 255]
}
