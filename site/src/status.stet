// Says in a few words what's happening, or why the pendulums stayed still.
import ./pen
import ./playback
import ./studio

table Stage     | title: Str                        | advice: Str {
  blank         | "Swirl a few loops on the paper." | "Keep a steady beat for a few seconds, and let go."
  drawing       | "Keep swirling…"                  | "Let go whenever you like, once you've made four or five loops."
  swinging      | "The pendulums have the pen."     | "They took it just where you let go."
  finished      | "The plate is finished."          | "Try another rhythm, save it, or scribble a new one."
  too_few_loops | "Too little repetition to fit."   | "Your stroke is kept. Go round at least three or four times before you let go."
  too_irregular | "Too little repetition to fit."   | "Your stroke is kept. Try making the same shape again and again, to a steady beat."
}

fn current_stage() -> Stage {
  if pen.is_drawing { return :drawing }
  plate = studio.plate else return :blank
  match plate.verdict {
    :refused(:too_few_loops) => :too_few_loops
    :refused(:too_irregular) => :too_irregular
    :fitted(_) => if playback.is_finished { :finished } else { :swinging }
  }
}

pub view Status() {
  live stage = current_stage()

  <p role="status" class.refused={@stage is :too_few_loops | :too_irregular}>
    <strong>{@stage.title}</strong>
    " "
    <span>{@stage.advice}</span>
  </p>
}
