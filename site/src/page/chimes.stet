// Plays the cups' notes, once the viewer has asked for sound.
import browser
import icons { Icon }
import ../music { Note }

const seconds_between_notes = 0.07
const seconds_to_die_away = 0.9

var is_on = false
var last_note_at = 0.0

// A browser only allows sound after a click, so this is made by the first one.
var audio: AudioContext? = none

fn toggle() {
  if @audio is none and window.supports("AudioContext") { @audio = AudioContext() }
  @is_on = not @is_on
}

pub fn ring(note: Note) {
  context = @audio else return
  now = context.current_time
  if not @is_on or now - @last_note_at < seconds_between_notes { return }
  @last_note_at = now

  tone = OscillatorNode(context, frequency: note.hertz, type: :sine)
  envelope = GainNode(context)
  envelope.gain.set_value_at_time(0.0, now)
  envelope.gain.linear_ramp_to_value_at_time(note.volume, now + 0.004)
  envelope.gain.exponential_ramp_to_value_at_time(0.0001, now + seconds_to_die_away)
  panner = StereoPannerNode(context, pan: note.pan)
  tone.connect(envelope)
  envelope.connect(panner)
  panner.connect(context.destination)
  tone.start(now)
  tone.stop(now + seconds_to_die_away)
}

pub view SoundButton() {
  <button
    class="ghost icon"
    aria-label="Sound"
    data-tip="Sound"
    aria-pressed={@is_on}
    on.click={toggle()}
  >
    <Icon name={if @is_on { icons.volume_2 } else { icons.volume_x }}/>
  </button>
}
