// The noises follow the game's state, so the game knows nothing about them.
import browser
import icons { Icon }
import storage
import ./game
import ./playback
import ./wind

const notches_per_click = 5

// A major pentatonic scale, which each saved slice climbs by a note.
const scale = [523.25, 587.33, 659.25, 783.99, 880.0, 1046.5]

live is_on = storage.slot("sound", true)

// A browser allows sound only after a press, so this is made for the first noise.
var audio: AudioContext? = none

live clicks = (game.needle else 0) / notches_per_click
live saved = game.landed.count(landing => landing?.face() == :up)
live lost = game.landed.count(landing => landing?.face() == :down)

// A note that slides from one pitch to another as it fades.
fn play(from: F64, to: F64, seconds: F64, volume: F64 = 0.2) {
  if not @is_on.value { return }
  if @audio is none and window.supports("AudioContext") { @audio = AudioContext() }
  context = @audio else return
  (start, end) = (context.current_time, context.current_time + seconds)

  tone = OscillatorNode(context, type: :triangle)
  tone.frequency.set_value_at_time(from, start)
  tone.frequency.exponential_ramp_to_value_at_time(to, end)
  fade = GainNode(context)
  fade.gain.set_value_at_time(volume, start)
  fade.gain.exponential_ramp_to_value_at_time(0.001, end)
  tone.connect(fade)
  fade.connect(context.destination)
  tone.start(start)
  tone.stop(end)
}

task ratchet {
  run while wind.is_winding
  restart on @clicks

  pitch = 400.0 + 30.0 * F64(@clicks)
  play(pitch, pitch / 2.0, 0.04, volume: 0.12)
}

task twang {
  run while playback.is_falling

  play(110.0, 330.0, 0.25)
}

task ding {
  run while @saved > 0
  restart on @saved

  play(scale[@saved - 1], scale[@saved - 1], 0.5)
}

task splat {
  run while @lost > 0
  restart on @lost

  play(190.0, 45.0, 0.25, volume: 0.35)
}

task fanfare {
  run while @saved == game.landed.size

  for pitch in scale {
    await sleep(90ms)
    play(pitch, pitch, 0.7, volume: 0.15)
  }
}

pub view SoundButton() {
  <button
    class="ghost icon"
    aria-label={if @is_on.value { "Mute" } else { "Unmute" }}
    on.click={@is_on.set(not @is_on.value)}
  >
    <Icon name={if @is_on.value { icons.volume_2 } else { icons.volume_x }}/>
  </button>
}
