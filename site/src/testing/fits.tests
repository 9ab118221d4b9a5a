// Fits a stroke, and checks what was found.
import ../fit { judge }
import ../rhythm { Speed }
import ../stroke { Stroke }
import ../verdict { Fit }
import ./hands { middle }

pub fn fit_of(stroke: Stroke) -> Fit {
  :fitted(fit) = judge(stroke) else panic("the stroke was refused")
  fit
}

// How far off a speed may be, as a share of it, and a size, in points of the paper's width.
pub data Leeway { speed: F64 = 0.02, size: F64 = 3.0 }

// A move that runs along the loops is partly read as more of them.
pub const after_a_move = Leeway { speed: 0.04, size: 5.0 }

// The swings run from the slowest, and each has its speed in hertz and its width in percent.
pub fn expect_swings(fit: Fit, swings: [(F64, F64)], leeway: Leeway = Leeway {}) {
  expect fit.swings.size == swings.size
  for i, (hertz, width) in swings {
    expect fit.swings[i].hertz.is_near(hertz, leeway.speed * hertz)
    expect fit.swings[i].size().is_near(50.0 * width, 50.0 * leeway.size)
  }
}

// Checks the swings, and that they go round the middle of the sheet, within 2% of its width.
pub fn expect_centered_swings(fit: Fit, swings: [(F64, F64)], leeway: Leeway = Leeway {}) {
  expect_swings(fit, swings, leeway: leeway)
  expect (fit.middle - middle).length() < 200.0
}

pub fn speeds_of(fit: Fit) -> List<Speed> { fit.swings.map(swing => swing.speed()) }

// A fit's pendulums run from the slowest to the fastest.
pub fn first_rhythm(fit: Fit) -> Text {
  rhythm.offers(speeds_of(fit), List.filled_by(fit.swings.size, i => i))[0].rhythm.text()
}
