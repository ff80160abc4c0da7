// The sound of the wind during a look, and a few notes. None of it depends on a hidden answer.
import browser
import random
import storage
import ./look

live setting = storage.slot("muted", false)
pub live is_muted = @setting.value

// A browser allows sound only after a click or a key press, so this is made when it's first needed.
var audio: AudioContext? = none
var wind_volume: GainNode? = none

pub fn toggle() { @setting.set(not @is_muted) }

fn speaker() -> AudioContext? {
  if @is_muted { return none }
  if @audio is none and window.supports("AudioContext") { @audio = AudioContext() }
  if @audio is some(context) and context.state == :suspended { wake(context) }
  @audio
}

// Some browsers suspend sound until the next press. If this one refuses, the game is just silent.
action wake(context: AudioContext) {
  overlap if running

  await context.resume() catch _ {}
}

// A hidden tab's look stands still, so its wind has to stop too.
task sound_the_wind {
  restart on look.is_running, @is_muted

  loop {
    set_blowing(look.is_running and Window.is_visible())
    await Window.wait_for(["visibilitychange"])
  }
}

fn set_blowing(is_blowing: Bool) {
  if is_blowing and @wind_volume is none and speaker() is some(context) {
    @wind_volume = start_wind(context)
  }

  (some(context), some(volume)) = (@audio, @wind_volume) else return
  level = if is_blowing and not @is_muted { 0.16 } else { 0.0 }
  volume.gain.set_target_at_time(level, context.current_time, 0.3)
}

// Wind is noise, heard through a narrow filter whose pitch slowly rises and falls.
fn start_wind(context: AudioContext) -> GainNode {
  noise = AudioBufferSourceNode(context, buffer: noise_buffer(), loop_value: true)
  filter = BiquadFilterNode(context, type: :bandpass, frequency: 420, q: 2.5)
  (gusts, gust_depth) = (OscillatorNode(context, frequency: 0.23), GainNode(context, gain: 160))
  volume = GainNode(context, gain: 0)
  gusts.connect(gust_depth)
  gust_depth.connect(filter.frequency)
  noise.connect(filter)
  filter.connect(volume)
  volume.connect(context.destination)
  noise.start()
  gusts.start()
  volume
}

fn noise_buffer() -> AudioBuffer {
  var rng = random.new(1)
  buffer = AudioBuffer(length: 24_000, sample_rate: 8000)
  samples = List.filled_by(buffer.length, _ => F32(2.0 * rng.float() - 1.0))
  buffer.copy_to_channel(Float32Array(samples), 0)
  buffer
}

pub fn knock() { ring([196.0], 0.12) }

pub fn announce(is_read: Bool) {
  if is_read { ring([392.0, 494.0, 587.0, 784.0], 1.4) } else { ring([330.0, 262.0], 1.0) }
}

// Plays notes of these frequencies one after another, each dying away over `seconds`.
fn ring(frequencies: [F64], seconds: F64) {
  context = speaker() else return
  for i, frequency in frequencies {
    start = context.current_time + 0.13 * F64(i)
    (tone, volume) =
      (OscillatorNode(context, frequency: frequency, type: :triangle), GainNode(context))
    volume.gain.set_value_at_time(0.1, start)
    volume.gain.exponential_ramp_to_value_at_time(0.001, start + seconds)
    tone.connect(volume)
    volume.connect(context.destination)
    tone.start(start)
    tone.stop(start + seconds)
  }
}
