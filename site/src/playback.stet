// How far the pendulums have got with the plate that's on the table.
import ./frame { whole_sheet }
import ./machine { Machine }
import ./pen
import ./studio

// The pendulums start at the hand's own speed, and hurry up to this many beats a second.
const hurried_pace = 4.0

pub var progress = 0.0

pub live is_finished = @progress >= 1.0

// The view glides from the sheet that was drawn on to the frame of the finished plate.
pub live camera = {
  frame = studio.artwork?.frame else whole_sheet
  if studio.machine is none { frame } else { whole_sheet.toward(frame, ease(@progress / 0.04)) }
}

// Rises gently from 0 to 1 as `share` does, and stays there.
fn ease(share: F64) -> F64 {
  part = share.clamp(0.0, 1.0)
  part * part * (3.0 - 2.0 * part)
}

pub fn start() { @progress = 0.0 }

fn advance(machine: Machine, seconds: F64) {
  hurry = 1.0 + max(hurried_pace / machine.pace - 1.0, 0.0) * ease(@progress / 0.15)
  @progress = min(@progress + hurry * seconds / machine.seconds(), 1.0)
}

task swing {
  run while studio.machine is not none and not @is_finished and not pen.is_drawing

  var last_frame = await Window.next_frame()
  loop {
    now = await Window.next_frame()
    machine = studio.machine else return

    // A hidden tab gets no frames, so a long gap counts as a short one.
    advance(machine, min(now - last_frame, 250.0) / 1000.0)
    last_frame = now
  }
}
