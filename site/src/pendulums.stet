// The pendulums at work: hanging from their beam, and as a chain of arms that moves the pen.
import icons { Icon }
import vectors { vec2 }
import ./figure { Figure, size_at }
import ./path
import ./pen
import ./playback
import ./readings { Hint, Readings }
import ./spot { Vector }
import ./studio
import ./swing { Swing }

// On the paper, each pendulum is seen from above.
pub view Linkage() {
  live arms = studio.machine?.arms_at(playback.progress) else []
  live unit = playback.camera.thousandths(1.0)

  <g class="linkage" stroke="{studio.ink.hand()}" stroke-width={@unit * 1.5}>
    for index, arm in @arms key index {
      <g class="pendulum-{index}">
        <path class="orbit" d={path.straight(arm.orbit.outline(arm.pivot))}/>
        <line
          class="arm"
          x1={arm.pivot.x}
          y1={arm.pivot.y}
          x2={arm.tip.x}
          y2={arm.tip.y}
          stroke-width={@unit * 5.0}
        />
        <circle class="joint" cx={arm.pivot.x} cy={arm.pivot.y} r={@unit * 7.0}/>
      </g>
    }
    if @arms.last() is some(arm) {
      <circle
        class="nib"
        cx={arm.tip.x}
        cy={arm.tip.y}
        r={@unit * 6.0}
        stroke-width={@unit * 16.0}
        fill="{studio.ink.hand()}"
      />
    }
  </g>
}

// It starts over for each plate, and when a pendulum comes or goes, so that a number which is half
// typed can't be set on another.
pub view Rack() {
  <section
    class="rack"
    aria-label="The pendulums"
    class.waiting={pen.is_drawing or playback.is_tracing}
  >
    if studio.machine is some(machine) {
      <div class="hooks" key={(studio.place, studio.readings.size)}>
        for index, reading in studio.readings key index {
          <div class="pendulum pendulum-{index}">
            <Hanging figure={machine.figure} index={index}/>
            <Readings index={index} reading={reading}/>
            if studio.readings.size == 3 { <Remove index={index}/> }
          </div>
        }
        if studio.readings.size == 2 { <Add/> }
      </div>
      <footer>
        <Hint/>
        <button class="ghost small" disabled={not studio.is_set} on.click={go_back_to_hand()}>
          <Icon name={icons.hand}/>"Back to my hand"
        </button>
      </footer>
    } else {
      <p>"No pendulums were found in this stroke."</p>
    }
  </section>
}

// Each of these buttons goes or is disabled once it's pressed, so it hands the focus on.
view Add() {
  <button
    class="plain add"
    id="add-pendulum"
    on.click={
      studio.adjust(:add)
      Window.focus("manner-2")
    }
  >
    <Icon name={icons.plus}/>"Add a pendulum"
  </button>
}

view Remove(index: Int) {
  <button
    class="ghost icon small remove"
    aria-label="Remove pendulum {index + 1}"
    data-tip="Remove this pendulum"
    on.click={
      studio.adjust(:remove(index))
      Window.focus("add-pendulum")
    }
  >
    <Icon name={icons.x}/>
  </button>
}

fn go_back_to_hand() {
  studio.go_back_to_hand()
  Window.focus("manner-0")
}

// A pendulum's picture is in units of its own, with the hook at the origin.
const longest_rod = 900.0
const shortest_rod = 450.0
const widest_swing = 470.0

// The floor is seen at a slant, and from one side, so that a swing toward the viewer shows too.
fn slanted(offset: Vector) -> Vector { vec2(offset.x - offset.y * 0.6, offset.y * 0.38) }

// A real pendulum that's four times as long swings half as fast, and so do these, down to the
// shortest that can be seen. The largest swing fills its picture.
view Hanging(figure: Figure, index: Int) {
  live swing = figure.swings[index]
  live scale = widest_swing / (figure.swings.map(it => it.size()).max() else 1.0)
  live slowest = figure.swings.map(it => it.hertz).min() else 1.0
  live rest = vec2(0.0, max(longest_rod * (@slowest / @swing.hertz).powi(2), shortest_rod))
  live orbit = Swing {
    ..@swing,
    start: slanted(@swing.start),
    quarter: slanted(@swing.quarter),
  }.scaled(@scale)

  live bob = @rest + slanted(figure.bob_at(index, playback.progress)) * @scale

  <svg viewBox="-660 0 1320 1220" aria-hidden="true">
    <path class="first-orbit" d={path.straight(@orbit.outline(@rest))}/>
    <path
      class="orbit"
      d={path.straight(@orbit.scaled(size_at(playback.progress)).outline(@rest))}
    />
    <line class="rod" x1="0" y1="0" x2={@bob.x} y2={@bob.y}/>
    <circle class="hook" r="45"/>
    <circle class="bob" cx={@bob.x} cy={@bob.y} r="100"/>
    <circle class="glint" cx={@bob.x - 32.0} cy={@bob.y - 34.0} r="26"/>
  </svg>
}
