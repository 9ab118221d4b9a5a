// Says in a few words what's happening, or why the pendulums stayed still.
import ./pen
import ./playback
import ./studio

table Stage     | title: Str                        | advice: Str {
  opening       | "Swirl a few loops on the paper." | "Let go, and pendulums that are fitted to your motion will carry the line on."
  drawing       | "Keep swirling…"                  | "Let go whenever you like, once you've made four or five loops."
  tracing       | "First, the hand."                | "Watch for the moment when it lets go."
  paused        | "The pendulums are waiting."      | "Press Play, or drag the slider to any moment."
  swinging      | "The pendulums have the pen."     | "Watch them work, or choose a rhythm below for a tidier figure."
  finished      | "The plate is finished."          | "Try another rhythm, save it, or scribble a new one."
  too_few_loops | "Too little repetition to fit."   | "Your stroke is kept. Go round at least three or four times."
  too_irregular | "Too little repetition to fit."   | "Your stroke is kept. Try the same shape again and again, to a beat."
  too_slow      | "Too slow to fit."                | "Your stroke is kept. Go faster, with ten seconds or less to a loop."
  too_fast      | "Too fast to fit."                | "Your stroke is kept. Go slower, with fewer than eight swings a second."
}

fn current_stage() -> Stage {
  if pen.is_drawing { return :drawing }
  if studio.is_untouched { return :opening }
  if playback.is_tracing { return :tracing }
  match studio.plate.verdict {
    :refused(:too_few_loops) => :too_few_loops
    :refused(:too_irregular) => :too_irregular
    :refused(:too_slow) => :too_slow
    :refused(:too_fast) => :too_fast
    :fitted(_) if playback.is_finished => :finished
    :fitted(_) => if playback.is_paused { :paused } else { :swinging }
  }
}

pub view Status() {
  live stage = current_stage()
  live is_refused = @stage is :too_few_loops | :too_irregular | :too_slow | :too_fast

  // The paper stays in view as the page scrolls, so a stroke may be drawn with this out of sight.
  task show_refusal {
    run while @is_refused

    Window.scroll_into_view("status")
  }

  <p id="status" role="status" class.refused={@is_refused}>
    <strong>{@stage.title}</strong>
    " "
    <span>{@stage.advice}</span>
  </p>
}
