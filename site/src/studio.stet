// The plate that's on the table.
import ./album { Album }
import ./example { Example }
import ./ink { Ink }
import ./link { Opened }
import ./path
import ./plate { Artwork, Plate }
import ./playback
import ./playhead { Playhead, finished }
import ./rhythm { Tuning }
import ./setup { Adjustment }
import ./sliders { Drift, Length, Settings, Twist }
import ./stroke { Stroke }

pub var opening_plate = Plate(Example.pretzel.stroke())
var album = Album(@opening_plate)

// Whether the plate is still the one that the page opened with.
pub var is_untouched = true

// Whether the plate came from a link that named a rhythm which isn't offered, and is still untuned.
pub var has_lost_rhythm = false

pub live plate = @album.plate()
pub live place = @album.place
pub live readings = @plate.readings()
pub live is_set = @plate.setup is not none
pub live ink = @plate.ink
pub live can_undo = @album.has_earlier()
pub live can_redo = @album.has_later()
pub live machine = @plate.machine()
pub live artwork = Artwork.of(@plate)
pub live hand_path = path.smooth(@artwork.hand)
pub live strands = path.strands(@artwork.web)

pub fn finish_scribble(stroke: Stroke) {
  @album.add_stroke(stroke)
  begin(:swinging(0.0))
}

pub fn show_example(example: Example) {
  @album.add_stroke(example.stroke())
  begin(:tracing(0.0))
}

pub fn show_link(opened: Opened) {
  @album.add(opened.plate)
  begin(:tracing(0.0))
  @has_lost_rhythm = opened.has_lost_rhythm
}

pub fn go_back_to_hand() {
  @album.add(@plate.as_drawn())
  begin(:swinging(0.0))
}

pub fn tune(tuning: Tuning?) {
  @album.set(Settings { ..@plate.settings, tuning })
  @has_lost_rhythm = false
}

pub fn adjust(adjustment: Adjustment) {
  @album.adjust(adjustment)
  @is_untouched = false
  if not adjustment.keeps_rhythm() { @has_lost_rhythm = false }
}

pub fn set_length(length: Length) { @album.set(Settings { ..@plate.settings, length }) }

pub fn set_drift(drift: Drift) { @album.set(Settings { ..@plate.settings, drift }) }

pub fn set_twist(twist: Twist) { @album.set(Settings { ..@plate.settings, twist }) }

pub fn use_ink(chosen: Ink) { @album.use_ink(chosen) }

pub fn set_web_only(is_on: Bool) { @album.set_web_only(is_on) }

pub fn go_back() {
  if @album.go_back() { begin(finished) }
}

pub fn go_forward() {
  if @album.go_forward() { begin(finished) }
}

// Plays the plate that has just come to the table.
fn begin(start: Playhead) {
  @is_untouched = false
  @has_lost_rhythm = false
  playback.play_from(start)
}
