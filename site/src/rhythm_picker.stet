// The row of rhythms to choose from, each with a sketch of its figure.
import ./frame { Frame }
import ./path
import ./plate { Choice }
import ./studio

pub view RhythmPicker() {
  live choices = studio.plate.choices()

  <section aria-labelledby="rhythm-title">
    <h2 id="rhythm-title">"Rhythm"</h2>
    <div class="choices">
      for index, choice in @choices key index { <ChoiceButton choice={choice}/> }
      if @choices.is_empty() {
        <p>"Tidy rhythms are offered here once there are pendulums to tune."</p>
      } else if @choices.size == 1 {
        <p>"No whole-number rhythm is near these speeds."</p>
      }
    </div>
  </section>
}

view ChoiceButton(choice: Choice) {
  <button
    class="plain"
    aria-pressed={choice.tuning == studio.plate.settings.tuning}
    data-tip={explain(choice)}
    on.click={studio.tune(choice.tuning)}
  >
    <svg viewBox={Frame.around(choice.figure, least_size: 1).view_box()} aria-hidden="true">
      <path d={path.straight(choice.figure)}/>
    </svg>
    <span>{choice.label}</span>
  </button>
}

fn explain(choice: Choice) -> Text {
  if choice.tuning is none {
    return if studio.is_set {
      "The speeds as you set them"
    } else {
      "The speeds that your hand had"
    }
  }

  percent = max((choice.change * 100.0).round_to(6).ceil(), 1.0)
  "Changes no speed by more than {percent.to_fixed(0)}%"
}
