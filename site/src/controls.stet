// The small controls in the panel beside the paper.
import ./example { Example }
import ./ink { Ink }
import ./sliders { least_length, most_drift, most_length, most_twist }
import ./studio

pub view Examples() {
  <div class="examples" role="group" aria-label="Examples">
    <span class="muted">"Or watch"</span>
    for example in Example.all {
      <button class="small" on.click={studio.show_example(example)}>{example.label}</button>
    }
  </div>
}

pub view Sliders() {
  live settings = studio.plate.settings

  <fieldset class="sliders" aria-label="The machine" disabled={studio.machine is none}>
    <Slider
      label="Length"
      tip="How long the pendulums swing. More beats make a finer web."
      reading="{@settings.length} beats"
      min={least_length}
      max={most_length}
      amount={@settings.length}
      on.slide={studio.set_length(value)}
    />
    <Slider
      label="Drift"
      tip="How far the fastest pendulum creeps out of step. With none, a tidy figure keeps its shape."
      reading="{@settings.drift}%"
      min="0"
      max={most_drift}
      amount={@settings.drift}
      on.slide={studio.set_drift(value)}
    />
    <Slider
      label="Twist"
      tip="How far the figure turns while it's drawn."
      reading="{@settings.twist}°"
      min={-most_twist}
      max={most_twist}
      amount={@settings.twist}
      on.slide={studio.set_twist(value)}
    />
  </fieldset>
}

view Slider(label: Str, tip: Str, reading: Str, amount: Int, on.slide: Int, ...input) {
  <div class="slider" data-tip={tip}>
    <span aria-hidden="true">{label}</span>
    <input
      type="range"
      step="5"
      aria-label={label}
      aria-valuetext={reading}
      data-tip={tip}
      value={amount}
      on.input={on.slide(value)}
      ...
    />
    <span class="reading" aria-hidden="true">{reading}</span>
  </div>
}

pub view Inks() {
  <div class="inks" role="group" aria-label="Paper and ink">
    for ink in Ink.all {
      <button class="plain" aria-pressed={ink == studio.ink} on.click={studio.use_ink(ink)}>
        <svg viewBox="-12 -12 24 24" aria-hidden="true">
          <circle r="11.5" fill="{ink.paper()}" stroke="#ffffff40"/>
          <circle r="7" fill="none" stroke="{ink.web(0.0)}" stroke-width="1.5"/>
          <circle r="3" fill="none" stroke="{ink.web(1.0)}" stroke-width="1.5"/>
        </svg>
        {ink.label}
      </button>
    }
    <label>
      <input
        type="checkbox"
        role="switch"
        checked={studio.plate.is_web_only}
        on.change={studio.set_web_only(checked)}
      />
      "Web only"
    </label>
  </div>
}
