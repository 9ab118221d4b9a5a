// What the hand drew, from the moment that the pen went down until it was lifted.
import ./spot { Spot }

// A wait between two samples that's longer than this is a pause, and says nothing about the rhythm.
const pause_ms = 120

// But that's for a brisk hand, which is heard from this often and moves this far. A slow one may
// take up to `longest_gap_ms` to reach its next pixel.
const brisk_gap_ms = 40
const brisk_step = 50.0
const longest_gap_ms = 1000

pub type Gap = Int where 0 <= it <= longest_gap_ms

// The pen reached `spot` this many milliseconds after the sample before.
pub data Sample { spot: Spot, gap_ms: Gap }

pub type Stroke { pub readonly samples: List<Sample> }
  claim @samples.size >= 1 and @samples[0].gap_ms == 0
  // So drawing the same samples again gives the same stroke, which is how a link is opened.
  claim every i in 1..@samples.size { may_follow(@samples[..i], @samples[i]) }

// Whether the pen has moved, after a wait that needn't be cut short.
pub spec fn may_follow(earlier: [Sample], next: Sample) -> Bool {
  earlier.last() is some(last)
    and next.spot != last.spot
    and next.gap_ms <= longest_wait(earlier, next.spot)
}

pub fn Stroke.new(start: Spot) -> Stroke { Stroke { samples: [Sample { spot: start, gap_ms: 0 }] } }

// Where the hand stopped.
pub fn Stroke.end(self) -> Spot { @samples[@samples.size - 1].spot }

pub fn Stroke.spots(self) -> List<Spot> { @samples.map(sample => sample.spot) }

// The pen was at `spot` this long after it went down.
pub data Mark { spot: Spot, ms: Int }

pub fn Stroke.marks(self) -> List<Mark> {
  claim result.size == @samples.size

  var marks = List<Mark>(), ms = 0
  for sample in @samples {
    ms += sample.gap_ms
    marks.push(Mark { spot: sample.spot, ms })
  }

  marks
}

pub fn Mark.ms_to(self, other: Mark) -> Int { (other.ms - @ms).abs() }

// In seconds from the lift, which is the stroke's last mark, and so negative.
pub fn Mark.time_from(self, lift: Mark) -> F64 { F64(@ms) / 1000.0 - F64(lift.ms) / 1000.0 }

// The spots that the hand had reached this long after it began.
pub fn Stroke.spots_until(self, seconds: F64) -> List<Spot> {
  var spots = List<Spot>(), ms = 0
  for sample in @samples {
    ms += sample.gap_ms
    if F64(ms) > seconds * 1000.0 { break }
    spots.push(sample.spot)
  }

  spots
}

// The part between two times, which are in seconds from the lift, and so negative.
pub fn Stroke.between(self, from: F64, to: F64) -> Stroke {
  var part = Stroke(@samples[0].spot), ms = 0
  start = -@seconds()
  for sample in @samples {
    ms += sample.gap_ms
    time = start + F64(ms) / 1000.0
    if time > to { break }
    if time <= from { part = Stroke(sample.spot) } else { part.move_to(sample.spot, sample.gap_ms) }
  }

  part
}

// How long the hand was moving.
pub fn Stroke.seconds(self) -> F64 { F64(@samples.sum(sample => Int(sample.gap_ms))) / 1000.0 }

// How far the pen ever got from where it went down.
pub fn Stroke.reach(self) -> F64 {
  start = @samples[0].spot
  @samples.map(sample => start.distance_to(sample.spot)).max() else 0.0
}

// A pen that hasn't moved adds nothing.
pub fn Stroke.move_to(edit self, spot: Spot, after_ms: Int) {
  claim @end() == spot
  claim @samples.size >= old @samples.size
  claim @samples[..old @samples.size] == old @samples

  // Links that were copied when no gap was longer than this still hold the same stroke.
  claim if 0 <= after_ms <= 120 and spot != old @end() {
    @samples == old @samples + [Sample { spot, gap_ms: after_ms }]
  }

  claim if Gap.of(after_ms) is some(gap_ms) and may_follow(old @samples, Sample { spot, gap_ms }) {
    @samples == old @samples + [Sample { spot, gap_ms }]
  }

  if spot == @end() { return }
  @samples.push(Sample { spot, gap_ms: after_ms.clamp(0, longest_wait(@samples, spot)) })
}

// As a slow hand turns back, one pixel can take five times as long as the one before.
fn longest_wait(earlier: [Sample], spot: Spot) -> Gap {
  require earlier.size >= 1
  claim result >= 120

  lately = earlier[max(earlier.size - 3, 0)..].map(sample => Int(sample.gap_ms)).max() else 0
  step = earlier[earlier.size - 1].spot.distance_to(spot)
  if lately <= brisk_gap_ms and step >= brisk_step { return pause_ms }
  (5 * lately).clamp(pause_ms, longest_gap_ms)
}
