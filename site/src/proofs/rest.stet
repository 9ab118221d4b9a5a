part of rest

// More samples at the end are only more that were left out.
proof fn stays_left_of(kept: [Sample], all: [Sample], fewer: Int, more: Int) {
  require 0 <= fewer <= more <= all.size, is_left_of(kept, all[..fewer])
  claim is_left_of(kept, all[..more])
  decreases more

  if fewer < more { stays_left_of(kept, all, fewer, more - 1) }
}

// So no bearing is infinite, or not a number.
spec fn is_bounded(v: Vec4<F64>) -> Bool {
  -2e6 <= v.x <= 2e6 and -2e6 <= v.y <= 2e6 and -2e6 <= v.z <= 2e6 and -2e6 <= v.w <= 2e6
}

spec fn is_between(spot: Spot, low: Vec4<F64>, high: Vec4<F64>) -> Bool {
  low.x <= F64(spot.x) <= high.x and low.y <= F64(spot.y) <= high.y
}

// Two spots in one patch are close, however the floats were rounded.
proof fn are_close(a: Spot, b: Spot, low: Vec4<F64>, high: Vec4<F64>) {
  require is_bounded(low), is_bounded(high), is_between(a, low, high), is_between(b, low, high)
  claim (high - low).max_abs_component() > patch_width
    or (a.x - b.x).abs() <= 203 and (a.y - b.y).abs() <= 203

  spread = high - low
  prove spread.x.abs() <= 5e6
    and spread.y.abs() <= 5e6
    and spread.z.abs() <= 5e6
    and spread.w.abs() <= 5e6
  if spread.max_abs_component() > patch_width { return }
  prove high.x - low.x <= 203.0
  prove high.y - low.y <= 203.0
  within(a.x, b.x, low.x, high.x)
  within(a.y, b.y, low.y, high.y)
}

proof fn within(a: Coordinate, b: Coordinate, low: F64, high: F64) {
  require -2e6 <= low <= F64(a) <= high <= 2e6, low <= F64(b) <= high, high - low <= 203.0
  claim (a - b).abs() <= 203
}
