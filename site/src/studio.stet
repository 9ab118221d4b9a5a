// The plate that's on the table.
import ./album { Album }
import ./example { Example }
import ./ink { Ink }
import ./machine { Drift, Length, Settings, Twist }
import ./path
import ./plate { Artwork, Plate }
import ./playback
import ./playhead { Playhead, finished }
import ./rhythm { Tuning }
import ./stroke { Stroke }

var album = Album(Plate(Example.pretzel.stroke()))

// Whether the plate is still the one that the page opened with.
pub var is_untouched = true

pub live plate = @album.plate()
pub live ink = @plate.ink
pub live can_undo = @album.has_earlier()
pub live can_redo = @album.has_later()
pub live machine = @plate.machine()
pub live artwork = Artwork.of(@plate)
pub live hand_path = path.smooth(@artwork.hand)
pub live strands = path.strands(@artwork.web)

pub fn finish_scribble(stroke: Stroke) {
  @album.add_stroke(stroke)
  begin(:swinging(0.0))
}

pub fn show_example(example: Example) {
  @album.add_stroke(example.stroke())
  begin(:tracing(0.0))
}

pub fn show_shared(shared: Plate) {
  @album.add(shared)
  begin(:tracing(0.0))
}

pub fn tune(tuning: Tuning?) { @album.set(Settings { ..@plate.settings, tuning }) }

pub fn set_length(length: Length) { @album.set(Settings { ..@plate.settings, length }) }

pub fn set_drift(drift: Drift) { @album.set(Settings { ..@plate.settings, drift }) }

pub fn set_twist(twist: Twist) { @album.set(Settings { ..@plate.settings, twist }) }

pub fn use_ink(chosen: Ink) { @album.use_ink(chosen) }

pub fn go_back() {
  if @album.go_back() { playback.play_from(finished) }
}

pub fn go_forward() {
  if @album.go_forward() { playback.play_from(finished) }
}

// Plays a plate that has just been laid on the table.
fn begin(start: Playhead) {
  @is_untouched = false
  playback.play_from(start)
}
