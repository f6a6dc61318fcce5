// The thump of the ball and the noise of the crowd, which are made on the spot.
import browser
import random
import storage
import ./rules/kick { Kick }

const noise_rate = 8000
const noise_seconds = 3

live muted = storage.slot("muted", false)
pub live is_muted = @muted.value

// Everything reaches the speakers through this. A browser allows sound only after a click or a key
// press, so it's made at the first of those.
var master: GainNode? = none

pub fn wake() {
  if @master is not none or not window.supports("AudioContext") { return }
  context = AudioContext()
  volume = GainNode(context)
  volume.connect(context.destination)
  @master = volume
  set_volume()
}

// Another tab's "Mute" mutes this one too.
task follow_muting {
  restart on @is_muted

  set_volume()
}

fn set_volume() {
  if @master is some(master) {
    master.gain.value = if @is_muted { 0.0 } else { 1.0 }
  }
}

pub fn toggle() { @muted.set(not @is_muted) }

pub fn play_strike() { knock(150.0, 45.0, 0.14, 0.7) }

pub fn play_result(kick: Kick) {
  match kick.first_touch?.obstacle {
    some(:woodwork) => knock(880.0, 840.0, 0.6, 0.25)
    some(_) => knock(220.0, 80.0, 0.1, 0.5)
    none => {}
  }

  if kick.outcome == :goal {
    crowd(700.0, 1000.0, 2.8, 0.45)
  } else {
    crowd(520.0, 280.0, 1.3, 0.22)
  }
}

// A tone that slides from one pitch to another as it dies away.
fn knock(from_hertz: F64, to_hertz: F64, length: F64, loudness: F64) {
  output = @master else return
  context = output.context
  tone = OscillatorNode(context, type: :sine)
  slide(tone.frequency, context.current_time, from_hertz, to_hertz, length)
  tone.connect(envelope(output, 0.004, length, loudness))
  tone.start()
  tone.stop(context.current_time + length)
}

// Filtered noise, which rises for a cheer and falls for a groan.
fn crowd(from_hertz: F64, to_hertz: F64, length: F64, loudness: F64) {
  output = @master else return
  context = output.context
  voices = AudioBufferSourceNode(context, buffer: noise())
  throat = BiquadFilterNode(context, type: :bandpass, q: 1.2)
  slide(throat.frequency, context.current_time, from_hertz, to_hertz, length)
  voices.connect(throat)
  throat.connect(envelope(output, 0.25, length, loudness))
  voices.start()
}

fn slide(pitch: AudioParam, now: F64, from_hertz: F64, to_hertz: F64, length: F64) {
  pitch.set_value_at_time(from_hertz, now)
  pitch.exponential_ramp_to_value_at_time(to_hertz, now + length)
}

// A sound that begins while the page is muted is never heard, even if it outlasts the muting.
fn envelope(output: GainNode, attack: F64, length: F64, loudness: F64) -> GainNode {
  context = output.context
  volume = GainNode(context, gain: 0)
  volume.gain.set_value_at_time(0, context.current_time)
  volume.gain.linear_ramp_to_value_at_time(loudness, context.current_time + attack)
  volume.gain.linear_ramp_to_value_at_time(0, context.current_time + length)
  if not @is_muted { volume.connect(output) }
  volume
}

fn noise() -> AudioBuffer {
  var rng = random.new(1)
  samples = List.filled_by(noise_rate * noise_seconds, _ => F32(rng.float() * 2.0 - 1.0))
  buffer = AudioBuffer(length: samples.size, sample_rate: noise_rate)
  buffer.copy_to_channel(Float32Array(samples), 0)
  buffer
}
