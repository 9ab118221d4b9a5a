// Ready-made scribbles, for anyone who'd like to watch first, or who has no pointer. They're fitted
// just as a real hand's are.
import math { tau }
import vectors { vec2 }
import ./spot { Spot, Vector, sheet_size }
import ./stroke { Stroke }

const sample_gap_ms = 16

pub table Example | label: Str | duration_ms: Int {
  loops           | "Loops"    | 3400
  eight           | "Eights"   | 3700
  pretzel         | "Pretzels" | 4400
  petals          | "Petals"   | 4100
  trefoil         | "Knots"    | 4300
}

pub fn Example.stroke(self) -> Stroke {
  var stroke = Stroke(@spot_at(0))
  for ms in sample_gap_ms..@duration_ms by sample_gap_ms {
    stroke.move_to(@spot_at(ms), sample_gap_ms)
  }

  stroke
}

// The figure swells and wanders a little, so that it looks drawn by hand.
fn Example.spot_at(self, ms: Int) -> Spot {
  seconds = F64(ms) / 1000.0
  swell = 1.0 + 0.06 * wave(0.37 * seconds) + 0.03 * wave(0.83 * seconds + 0.2)
  wander = vec2(wave(0.23 * seconds + 0.6), wave(0.31 * seconds)) * 170.0
  Spot.nearest(@figure_at(seconds) * swell + wander + F64(sheet_size) / 2.0)
}

fn Example.figure_at(self, seconds: F64) -> Vector {
  match self {
    :loops => vec2(3400.0 * wave(1.4 * seconds + 0.27), 2900.0 * wave(1.4 * seconds))
    :eight => vec2(3600.0 * wave(0.9 * seconds), 2500.0 * wave(1.8 * seconds - 0.02))
    :pretzel => vec2(3400.0 * wave(1.0 * seconds), 3100.0 * wave(1.5 * seconds + 0.03))
    :petals => circle(0.8 * seconds) * 1600.0 + circle(-1.2 * seconds) * 2100.0
    :trefoil => circle(0.75 * seconds) * 1500.0 + circle(-1.502 * seconds) * 2200.0
  }
}

fn wave(turns: F64) -> F64 { (tau * turns).sin() }

fn circle(turns: F64) -> Vector { vec2(wave(turns + 0.25), wave(turns)) }
