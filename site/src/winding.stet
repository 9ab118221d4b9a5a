// Winds fitted swings on to the lift, so that the web needn't cut across its loops.
import ./rest { seconds_left_at_end }
import ./stroke { Stroke }
import ./swing { sum_at }
import ./track { Track }
import ./verdict { Fit }

// What's left out as a rest may only be the turn of a zigzag, unless it took longer than this.
const longest_turn_beats = 0.5

// Where the pen was this long before the lift tells which way it was going. That counts for little
// beside the lift itself, and is there to choose between two passes of the same place.
const look_back_beats = 0.125
const look_back_weight = 0.1

// The time that may be wound on is tried in this many parts.
const parts = 64

// The pen went on for `unread_seconds` after the part that was fitted, and may then have rested.
// The swings are wound on by as much of its motion as brings them nearest to the lift.
pub fn wound_to_lift(fit: Fit, stroke: Stroke, unread_seconds: F64) -> Fit {
  lingered = seconds_left_at_end(stroke)
  turned = if lingered * fit.beat() <= longest_turn_beats { lingered } else { 0.0 }
  most = min(unread_seconds + turned, 1.0 / fit.beat())
  if most == 0.0 { return fit }

  back = look_back_beats / fit.beat()
  places = Track.at_times(stroke, [-back, 0.0]).places.map(place => place - fit.middle)
  nearest = List.filled_by(parts + 1, i => most * F64(i) / F64(parts)).min_by(time => {
    (sum_at(fit.swings, time) - places[1]).length_squared()
      + look_back_weight * (sum_at(fit.swings, time - back) - places[0]).length_squared()
  })

  Fit { ..fit, swings: fit.swings.map(swing => swing.wound_on(nearest else 0.0)) }
}
