// The buttons under the stage.
import icons { Icon }
import ./results
import ./spin

pub view Controls() {
  <div class="controls" role="group" aria-label="Spin the stand">
    <div>
      <button class="primary" on.click={spin.flick()}>
        <Icon name={icons.rotate_ccw}/>"Flick"
      </button>
      <button on.click={spin.turn_back()}><Icon name={icons.rotate_cw}/>"Reverse"</button>
      <button on.click={spin.stop_dead()}><Icon name={icons.hand}/>"Stop dead"</button>
    </div>
    <div class="motor">
      <button aria-pressed={spin.is_motor_on} on.click={spin.toggle_motor()}>
        <Icon name={icons.infinity}/>"Keep spinning"
      </button>
      <input
        type="range"
        aria-label="Turns a minute"
        min="20"
        max="120"
        step="5"
        value={spin.motor_rpm}
        on.input={spin.run_motor(value)}
      />
      <span class="rpm">"{spin.motor_rpm} rpm"</span>
    </div>
    <div>
      <button aria-pressed={spin.is_slow} on.click={spin.toggle_slow_motion()}>
        <Icon name={icons.snail}/>"Slow motion"
      </button>
      <button disabled={not results.has_outlines} on.click={results.clear()}>
        <Icon name={icons.eraser}/>"Clear outlines"
      </button>
    </div>
  </div>
}
