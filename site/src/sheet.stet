// The paper, with the ink on it.
import ./frame { Frame, whole_sheet }
import ./ink { faded_hand_opacity, hand_width }
import ./path
import ./pendulums { Linkage }
import ./pen
import ./playback
import ./studio

// The ink that has dried is a layer of its own, so that it isn't painted again for every frame.
pub view Sheet() {
  <div class="sheet" style.background-color="{studio.ink.paper()}">
    if not pen.is_drawing and not playback.is_tracing { <DryInk/> }
    <svg
      id="paper"
      viewBox={whole_sheet.view_box()}
      role="img"
      aria-label="The paper. Scribble loops on it, and let go."
      on.pointerdown={pen.press(event)}
      on.pointermove={pen.follow(event)}
      on.pointerup={pen.release(event)}
      on.pointercancel={pen.interrupt(event)}
      on.contextmenu={pen.open_menu(event)}
    >
      if pen.sketch is some(sketch) {
        <Hand line={path.smooth(sketch.spots())} camera={whole_sheet} opacity={1.0}/>
      } else if playback.traced is some(spots) {
        <Hand line={path.smooth(spots)} camera={whole_sheet} opacity={1.0}/>
        if spots.last() is some(tip) {
          <circle class="fingertip" cx={tip.x} cy={tip.y} r="170" fill="{studio.ink.hand()}"/>
        }
      } else if studio.machine is not none and not playback.is_finished {
        <svg viewBox={playback.camera.view_box()}><WetInk/><Linkage/></svg>
      }
    </svg>
    if studio.is_untouched and not pen.is_drawing {
      <p class="label">"Swirl a few loops here, then let go"</p>
    } else if studio.has_lost_rhythm and not pen.is_drawing {
      <p class="label warning" role="alert">
        "The link's rhythm isn't offered for this stroke, so it's shown "
        if studio.is_set { "as set." } else { "as drawn." }
      </p>
    }
  </div>
}

view DryInk() {
  live done = min(path.strands_done(playback.progress), studio.strands.size)
  live hand_opacity = max(1.0 - 0.05 * F64(@done), faded_hand_opacity)

  <svg class="dry" viewBox={playback.camera.view_box()} aria-hidden="true">
    if not studio.artwork.hand.is_empty() {
      <Hand line={studio.hand_path} camera={playback.camera} opacity={@hand_opacity}/>
    }
    for index in 0..@done { <Strand index={index} line={studio.strands[index]}/> }
  </svg>
}

view WetInk() {
  <Strand
    index={path.strands_done(playback.progress)}
    line={path.growing_strand(studio.artwork.web, playback.progress)}
  />
}

view Hand(line: Str, camera: Frame, opacity: F64) {
  <path
    class="hand"
    d={line}
    stroke="{studio.ink.hand()}"
    stroke-width={camera.thousandths(hand_width)}
    stroke-opacity={opacity}
  />
}

view Strand(index: Int, line: Str) {
  live style = studio.ink.strand(index)

  <path
    class="strand"
    d={line}
    stroke="{@style.color}"
    stroke-width={playback.camera.thousandths(@style.width)}
    stroke-opacity={@style.opacity}
  />
}
