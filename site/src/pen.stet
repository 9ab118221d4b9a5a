// The stroke that's being drawn. One pointer holds the pen at a time.
import vectors { vec2 }
import ./spot { Spot, sheet_size }
import ./stroke { Stroke }
import ./studio

// A press that moves less than this is a tap, which mustn't wipe a plate that someone is admiring.
const least_reach = 120.0

data Grip { pointer: Int, stroke: Stroke, moved_at_ms: Int }

var grip: Grip? = none

// This is none until the press has turned out to be more than a tap.
pub live sketch: Stroke? = if @grip is some(grip) and grip.stroke.reach() >= least_reach {
  grip.stroke
} else {
  none
}

pub live is_drawing = @sketch is not none

fn spot_under(event: PointerEvent) -> Spot {
  Spot.nearest(vec2(event.x / event.width, event.y / event.height) * F64(sheet_size))
}

fn ms_of(event: PointerEvent) -> Int { event.time_stamp.round().to_int_clamped() }

pub fn press(event: PointerEvent) {
  if event.button != 0 or (@grip is some(grip) and grip.pointer != event.id) { return }
  @grip = Grip { pointer: event.id, stroke: Stroke(spot_under(event)), moved_at_ms: ms_of(event) }
}

pub fn follow(event: PointerEvent) {
  if edit @grip is some(grip) and grip.pointer == event.id {
    spot = spot_under(event)
    if spot == grip.stroke.end() { return }
    grip.stroke.move_to(spot, ms_of(event) - grip.moved_at_ms)
    grip.moved_at_ms = ms_of(event)
  }
}

pub fn release(event: PointerEvent) {
  follow(event)
  interrupt(event)
}

// An event that cancels a touch has no position, so the stroke ends where it was last seen.
pub fn interrupt(event: PointerEvent) {
  if @grip?.pointer == event.id { lift() }
}

fn lift() {
  if @sketch is some(stroke) { studio.finish_scribble(stroke) }
  abandon()
}

pub fn abandon() { @grip = none }

// A menu would swallow the release, and leave the pen down with no button held. So none opens
// during a stroke, and one that opens on a press, as with Ctrl on a Mac, ends that press.
pub fn open_menu(event: PointerEvent) {
  if @is_drawing { event.prevent_default() } else { abandon() }
}

// A button that's let go in another window may never be reported.
task lift_on_leaving {
  loop {
    await Window.wait_for(["blur"])
    lift()
  }
}
