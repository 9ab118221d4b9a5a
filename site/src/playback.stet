// How much of the plate that's on the table has been drawn so far.
import ./frame { whole_sheet }
import ./pen
import ./playhead { Playhead, ease, finished }
import ./spot { Spot }
import ./studio

// The share of the web that's drawn while the view glides to its frame.
const full_glide = 0.04

// The page opens on a plate that's well under way.
var playhead = unless_calm(:swinging(0.3))

pub var is_paused = false

pub live progress = @playhead.progress()
pub live is_finished = @progress >= 1.0
pub live is_tracing = @playhead is :tracing(_)
pub live is_playing = not @is_paused and not @is_finished

// The hand's line so far, while it's being played back.
pub live traced = if @playhead is :tracing(seconds) {
  some(studio.plate.stroke.spots_until(seconds))
} else {
  none
}

// The view glides from the sheet that was drawn on to the frame of the finished plate.
pub live camera = whole_sheet.toward(studio.artwork.frame, ease(@progress / @glide))

// A figure that's set may be far larger than the sheet, so the glide is over before it leaves that.
live glide = if studio.is_set {
  min(share_on_sheet(studio.artwork.web), full_glide)
} else {
  full_glide
}

fn share_on_sheet(web: [Spot]) -> F64 {
  first_off = web.find_where(spot => not whole_sheet.holds(spot)) else web.size
  F64(max(first_off, 1)) / F64(web.size)
}

// Someone who has asked for less motion gets the finished plate, and can still press Replay.
fn unless_calm(start: Playhead) -> Playhead {
  if Window.matches_media("(prefers-reduced-motion: reduce)") { finished } else { start }
}

pub fn play_from(start: Playhead) {
  @playhead = unless_calm(start)
  @is_paused = false
}

pub fn play_or_pause() {
  @is_paused = @is_playing
  if @is_finished { @playhead = :tracing(0.0) }
}

pub fn go_to(share: F64) {
  @playhead = :swinging(share)
  @is_paused = true
}

task play {
  run while @is_playing and not pen.is_drawing

  var last_frame = await Window.next_frame()
  loop {
    now = await Window.next_frame()

    // A hidden tab gets no frames, so a long gap counts as a short one.
    seconds = min(now - last_frame, 250.0) / 1000.0
    @playhead = @playhead.after(seconds, studio.plate.stroke, studio.machine)
    last_frame = now
  }
}
