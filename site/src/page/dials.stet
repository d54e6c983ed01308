// The controls for the screw and for the speed of time.
import icons { Icon }
import ../world { Controls }
import ./handful

table Speed | label: Str | factor: F64 {
  slow      | "¼×"       | 0.25
  normal    | "1×"       | 1.0
  fast      | "3×"       | 3.0
}

var is_screw_running = true
var marbles_a_minute = 60
var speed = Speed.normal

pub live controls = Controls {
  is_screw_running: @is_screw_running,
  screw_rate: F64(@marbles_a_minute) / 60.0,
  speed: @speed.factor,
  handful: handful.size,
}

pub fn toggle_screw() { @is_screw_running = not @is_screw_running }

pub fn stop_screw() { @is_screw_running = false }

pub view Dials() {
  <div class="row">
    <button class="primary screw" on.click={toggle_screw()}>
      if @is_screw_running {
        <Icon name={icons.pause}/>
        "Stop the screw"
      } else {
        <Icon name={icons.play}/>
        "Start the screw"
      }
    </button>
    <input
      type="range"
      aria-label="Marbles a minute"
      min="15"
      max="480"
      step="15"
      value={edit @marbles_a_minute}
    />
    <span class="muted rate wide-only">"{@marbles_a_minute} a minute"</span>
    <div class="segmented" role="group" aria-label="Speed">
      for choice in Speed.all {
        <button aria-pressed={@speed == choice} on.click={@speed = choice}>{choice.label}</button>
      }
    </div>
  </div>
}
