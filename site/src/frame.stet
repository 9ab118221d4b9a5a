// The square of paper that's in view.
import ./spot { Spot, sheet_size }

pub data Frame { left: Int, top: Int, size: Int }

pub const whole_sheet = Frame { left: 0, top: 0, size: sheet_size }

pub fn Frame.holds(self, spot: Spot) -> Bool {
  @left <= spot.x <= @left + @size and @top <= spot.y <= @top + @size
}

// Centers the spots, and leaves a margin round them. By default a small figure is enlarged, but not
// so far that the grid would show.
pub fn Frame.around(spots: [Spot], least_size: Int = 2500) -> Frame {
  claim every spot in spots { result.holds(spot) }

  first = spots.first() else return whole_sheet
  var low = first, high = first
  for i, spot in spots {
    invariant every seen in spots[..i] { low.x <= seen.x <= high.x and low.y <= seen.y <= high.y }

    low = Spot { x: min(low.x, spot.x), y: min(low.y, spot.y) }
    high = Spot { x: max(high.x, spot.x), y: max(high.y, spot.y) }
  }

  width = high.x - low.x
  height = high.y - low.y
  size = max(max(width, height) * 6 / 5, least_size)
  Frame { left: low.x - (size - width) / 2, top: low.y - (size - height) / 2, size }
}

// The frame that's this share of the way to another.
pub fn Frame.toward(self, other: Frame, share: F64) -> Frame {
  Frame {
    left: between(@left, other.left, share),
    top: between(@top, other.top, share),
    size: between(@size, other.size, share),
  }
}

fn between(from: Int, to: Int, share: F64) -> Int {
  from + (F64(to - from) * share).round().to_int_clamped()
}

// A length that looks the same in any frame, given in thousandths of the frame's width.
pub fn Frame.thousandths(self, count: F64) -> F64 { (F64(@size) * count / 1000.0).round_to(1) }

pub fn Frame.view_box(self) -> Text { "{@left} {@top} {@size} {@size}" }

expect Frame.around([Spot { x: 0, y: 1000 }, Spot { x: 5000, y: 2000 }]).view_box()
  == "-500 -1500 6000 6000"

expect Frame.around([Spot { x: 2000, y: 3000 }]).view_box() == "750 1750 2500 2500"

expect whole_sheet.toward(Frame { left: 400, top: -800, size: 2000 }, 0.25).view_box()
  == "100 -200 8000 8000"

// The claims that nothing is cut off rest on `holds`.
test "a frame holds what's on its edges, and nothing past them" {
  frame = Frame { left: 10, top: -20, size: 5 }
  (x, y) = (each(9, 10, 15, 16), each(-21, -20, -15, -14))
  expect frame.holds(Spot { x, y }) == (x is 10 | 15 and y is -20 | -15)
}
