// The plate that's on the table.
import extra/undo
import ./example { Example }
import ./ink { Ink }
import ./link { Shared }
import ./machine { Drift, Length, Settings, Twist }
import ./path
import ./plate { Artwork, Plate }
import ./playback
import ./playhead { finished }
import ./rhythm { Tuning }
import ./stroke { Stroke }

pub var plate = Plate(Example.pretzel.stroke())
pub var ink = Ink.midnight

// Whether the plate is still the one that the page opened with.
pub var is_untouched = true

// Each step is a whole plate that a later one replaced.
var history = undo.History<Plate>.new(max_steps: 50)

pub live can_undo = @history.can_undo()
pub live can_redo = @history.can_redo()
pub live machine = @plate.machine()
pub live artwork = Artwork.of(@plate)
pub live hand_path = path.smooth(@artwork.hand)
pub live strands = path.strands(@artwork.web)

pub fn finish_scribble(stroke: Stroke) {
  lay_down(Plate(stroke))
  playback.play_from(:swinging(0.0))
}

pub fn show_example(example: Example) {
  lay_down(Plate(example.stroke()))
  playback.play_from(:tracing(0.0))
}

pub fn show_shared(shared: Shared) {
  lay_down(shared.plate)
  @ink = shared.ink
  playback.play_from(:tracing(0.0))
}

pub fn tune(tuning: Tuning?) { @plate.set(Settings { ..@plate.settings, tuning }) }

pub fn set_length(length: Length) { @plate.set(Settings { ..@plate.settings, length }) }

pub fn set_drift(drift: Drift) { @plate.set(Settings { ..@plate.settings, drift }) }

pub fn set_twist(twist: Twist) { @plate.set(Settings { ..@plate.settings, twist }) }

pub fn use_ink(chosen: Ink) { @ink = chosen }

pub fn go_back() {
  if @history.undo(edit @plate) { playback.play_from(finished) }
}

pub fn go_forward() {
  if @history.redo(edit @plate) { playback.play_from(finished) }
}

fn lay_down(next: Plate) {
  @history.record(@plate)
  @plate = next
  @is_untouched = false
}
