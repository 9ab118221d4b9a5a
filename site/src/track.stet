// The end of a stroke, sampled at an even rate, which is the form that the search for swings needs.
import ./spot { Vector }
import ./stroke { Stroke }
import ./swing { Swing, sum_at }

// The seconds between one place and the next.
pub const tick = 1.0 / 30.0

// How much of a stroke's end is usually read. That holds several brisk loops, and is quick to
// search.
pub const usual_seconds = 8.0

// The last place is where the pen was lifted, at time zero, so the other times are negative.
pub data Track { places: List<Vector> }

// Samples the last `seconds` of a stroke, or all of it if it's shorter.
pub fn Track.of(stroke: Stroke, seconds: F64) -> Track {
  count = (min(seconds, stroke.seconds()) / tick).floor().to_int_clamped(0, 100_000)
  Track.at_times(stroke, List.filled_by(count + 1, i => F64(i - count) * tick))
}

// Samples a stroke at these times, which have to rise.
pub fn Track.at_times(stroke: Stroke, times: [F64]) -> Track {
  samples = stroke.samples
  var places = List<Vector>()
  var index = 0, reached_at = -stroke.seconds()
  for time in times {
    while index + 1 < samples.size and reached_at < time {
      index += 1
      reached_at += F64(samples[index].gap_ms) / 1000.0
    }

    gap = F64(samples[index].gap_ms) / 1000.0
    share_left = if gap > 0.0 { ((reached_at - time) / gap).clamp(0.0, 1.0) } else { 0.0 }
    before = samples[max(index - 1, 0)].spot
    places.push(samples[index].spot.vector().mix(before.vector(), share_left))
  }

  Track { places }
}

pub fn Track.time_of(self, index: Int) -> F64 { F64(index + 1 - @places.size) * tick }

pub fn Track.seconds(self) -> F64 { -@time_of(0) }

// What's left of each place when these swings are taken out.
pub fn Track.without(self, swings: [Swing]) -> List<Vector> {
  List.filled_by(@places.size, i => @places[i] - sum_at(swings, @time_of(i)))
}

// How far the hand moved in each tick.
pub fn Track.steps(self) -> List<Vector> {
  List.filled_by(max(@places.size - 1, 0), i => @places[i + 1] - @places[i])
}
