// A pendulum's readings, each of which can be set.
import browser
import icons { Icon }
import widgets/menus
import ./dial { Dial }
import ./setup { Reading }
import ./studio
import ./swing { Manner }

// A press that moves fewer pixels than this is a click, which is for typing.
const least_drag = 4.0

// The number for which something was just typed that it can't be.
var refused: Dial? = none

task forget_refusal {
  restart on studio.plate

  @refused = none
}

pub view Hint() {
  <p class="hint" aria-live="polite">
    if @refused is some(dial) {
      <span class="refused">{dial.range()}</span>
    } else {
      <Icon name={icons.move_horizontal}/>
      <span>"Drag or type a number to set it."</span>
    }
  </p>
}

pub view Readings(index: Int, reading: Reading) {
  <MannerPicker index={index} manner={reading.manner}/>
  for dial in Dial.all {
    <Number index={index} dial={dial} amount={dial.amount_in(reading)}/>
  }
}

table describe(manner: Manner) -> Str {
  :clockwise     => "Clockwise"
  :anticlockwise => "Anticlockwise"
  :side_to_side  => "Side to side"
  :up_and_down   => "Up and down"
}

// A plain select wouldn't report a pick of the manner that a fitted ellipse already reads.
view MannerPicker(index: Int, manner: Manner) {
  <menus.Select class="manner" id="manner-{index}" aria-label="Pendulum {index + 1} manner">
    view label() { {describe(manner)}<Icon name={icons.chevron_down}/> }
    for choice in Manner.all {
      <menus.Option
        selected={choice == manner}
        on.click={studio.adjust(:change(index, :manner(choice)))}
      >
        {describe(choice)}
      </menus.Option>
    }
  </menus.Select>
}

table explain(dial: Dial) -> Str {
  :speed  => "Swings there and back in a second"
  :size   => "From end to end, as a share of the paper's width"
  :timing => "How far through its swing it was when the hand let go"
}

table pixels_per_step(dial: Dial) -> F64 {
  :size => 2.0
  else  => 1.0
}

data Grip { pointer: Int, start_x: F64, start_amount: Int }

view Number(index: Int, dial: Dial, amount: Int) {
  live id = "{dial.name}-{index}"

  // What's been typed counts even if it's what was shown, since that may have been rounded.
  var typed: Text? = none
  var grip: Grip? = none
  var has_dragged = false

  fn take_typed() {
    text = @typed.take() else return
    change = dial.read(text)
    @refused = if change is none { dial } else { none }
    if change is some(made) { studio.adjust(:change(index, made)) }
  }

  fn shown() -> Int { dial.amount_in(studio.readings[index]) }

  // A drag or a key stops at the end of the range.
  fn move_to(wanted: Int) {
    reached = wanted.clamp(dial.least, dial.most)
    if reached != shown() and dial.change_to(reached) is some(change) {
      studio.adjust(:change(index, change))
    }
  }

  fn press_key(event: KeyEvent) {
    stride = if event.shift { 10 } else { 1 }
    match event.key {
      "Enter" => take_typed()
      "Escape" => @typed = none
      "ArrowUp" | "ArrowDown" => {
        take_typed()
        move_to(shown() + if event.key == "ArrowUp" { stride } else { -stride })
      }
      else => return
    }

    event.prevent_default()
  }

  fn press(event: PointerEvent) {
    if event.button != 0 { return }
    @grip = Grip { pointer: event.id, start_x: event.client_x, start_amount: amount }
    @has_dragged = false
  }

  fn follow(event: PointerEvent) {
    held = @grip else return
    pixels = event.client_x - held.start_x
    if held.pointer != event.id or (not @has_dragged and pixels.abs() < least_drag) { return }

    // The row takes the focus, since the field would bring up a phone's keyboard.
    if not @has_dragged { Window.focus("row-{@id}") }
    @has_dragged = true
    @typed = none
    move_to(held.start_amount + (pixels / pixels_per_step(dial)).round().to_int_clamped())
  }

  <div
    class="dial"
    id="row-{@id}"
    tabindex="-1"
    data-tip={explain(dial)}
    on.mousedown.prevent={}
    on.pointerdown={press(event)}
    on.pointermove={follow(event)}
    on.pointerup={@grip = none}
    on.pointercancel={@grip = none}
    on.contextmenu={@grip = none}
    on.click={if not @has_dragged { start_typing("field-{@id}") }}
    on.keydown={press_key(event)}
  >
    <span aria-hidden="true">{dial.label}</span>
    <input
      id="field-{@id}"
      inputmode="decimal"
      autocomplete="off"
      aria-label="Pendulum {index + 1} {dial.name}"
      data-tip={explain(dial)}
      value={@typed else dial.text(amount)}
      on.input={@typed = value}
      on.blur={take_typed()}
    />
  </div>
}

fn start_typing(id: Str) {
  field = document.get_element_by_id(id)?.as<HTMLInputElement>() else return
  field.focus()
  field.select()
}
