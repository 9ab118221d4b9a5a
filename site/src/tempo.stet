// A hand speeds up and slows down, and a pendulum doesn't. This follows the hand's beat, and finds
// the times at which to sample its stroke so that the beat comes out even.
import math { tau }
import vectors { vec2 }
import ./spot { Vector, mean, zero }
import ./track { Track, tick }

// One time for each of the track's places, from its start to its end. `hertz` is the rough beat,
// and a moment's tempo is judged from about `span` beats on each side of it.
pub fn even_times(track: Track, hertz: F64, span: F64) -> List<F64> {
  beats = beats_so_far(track, hertz, span)
  last = beats.size - 1
  var times = List<F64>(), index = 0
  for i in 0..=last {
    wanted = beats[last] * F64(i) / F64(last)
    while index + 1 < last and beats[index + 1] < wanted { index += 1 }
    share = (wanted - beats[index]) / (beats[index + 1] - beats[index])
    times.push(track.time_of(index) + share * tick)
  }

  times
}

// How many beats the hand has made by each of the track's places. The count always rises.
fn beats_so_far(track: Track, hertz: F64, span: F64) -> List<F64> {
  echoes = blur(listen(track.steps(), hertz), span / hertz / tick)
  usual = hertz * tick
  var beats: List<F64> = [0.0]
  for i in 0..echoes.size {
    before = max(i - 1, 0)
    after = min(i + 1, echoes.size - 1)
    gained = echoes[after].turns_past(echoes[before]) / F64(after - before)
    beats.push(beats[i] + usual + gained.clamp(-usual / 2.0, usual / 2.0))
  }

  beats
}

// How the hand's motion lines up with an even beat, on each axis. Each vector is as long as the
// motion is strong, and turns as the hand gets ahead of the beat.
data Echo { across: Vector, down: Vector }
Echo is vector

fn Echo.turns_past(self, earlier: Echo) -> F64 {
  sine = earlier.across.cross(@across) + earlier.down.cross(@down)
  cosine = earlier.across.dot(@across) + earlier.down.dot(@down)
  sine.atan2(cosine) / tau
}

fn listen(steps: [Vector], hertz: F64) -> List<Echo> {
  drift = mean(steps)
  List.filled_by(steps.size, i => {
    angle = -tau * hertz * tick * F64(i)
    beat = vec2(angle.cos(), angle.sin())
    Echo { across: beat * (steps[i].x - drift.x), down: beat * (steps[i].y - drift.y) }
  })
}

// Blends each echo with its neighbors, by a bell curve that's `width` ticks wide.
fn blur(echoes: [Echo], width: F64) -> List<Echo> {
  weights = List.filled_by(echoes.size, gap => (-0.5 * (F64(gap) / width).powi(2)).exp())
  List.filled_by(echoes.size, i => {
    var total = Echo { across: zero, down: zero }
    for j, echo in echoes { total += echo * weights[(i - j).abs()] }
    total
  })
}
