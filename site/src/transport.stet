// The buttons and the slider that play a plate.
import icons { Icon }
import ./playback
import ./studio

const slider_steps = 1000

pub view Transport() {
  live is_idle = studio.machine is none
  live position = (playback.progress * F64(slider_steps)).to_int_clamped(0, slider_steps)

  <div class="transport">
    <button class="ghost play" disabled={@is_idle} on.click={playback.play_or_pause()}>
      if playback.is_finished {
        <Icon name={icons.rotate_ccw}/>"Replay"
      } else if playback.is_paused {
        <Icon name={icons.play}/>"Play"
      } else {
        <Icon name={icons.pause}/>"Pause"
      }
    </button>
    <input
      type="range"
      aria-label="Progress"
      aria-valuetext="{@position * 100 / slider_steps}%"
      min="0"
      max={slider_steps}
      disabled={@is_idle}
      value={if @is_idle { 0 } else { @position }}
      on.input={playback.go_to(F64(value) / F64(slider_steps))}
    />
    <button
      class="ghost"
      disabled={@is_idle or playback.is_finished}
      on.click={playback.go_to(1.0)}
    >
      <Icon name={icons.skip_forward}/>"Finish"
    </button>
    <History/>
  </div>
}

view History() {
  <button
    class="ghost icon"
    aria-label="Earlier plate"
    data-tip="Earlier plate"
    data-tip-keys="Ctrl+Z"
    disabled={not studio.can_undo}
    on.click={studio.go_back()}
  >
    <Icon name={icons.undo_2}/>
  </button>
  <button
    class="ghost icon"
    aria-label="Later plate"
    data-tip="Later plate"
    data-tip-keys="Ctrl+Shift+Z"
    disabled={not studio.can_redo}
    on.click={studio.go_forward()}
  >
    <Icon name={icons.redo_2}/>
  </button>
}
