// Paper sounds, made from noise. The page is silent until someone turns them on.
import browser
import random
import ./desk/motion { Motion }
import ./saving/preferences

// A browser allows sound only after a click or a key press, so this is made for the first one.
var audio: AudioContext? = none

pub fn accompany(motion: Motion) {
  if not preferences.plays_sound or motion is :deal(_, _) { return }
  if @audio is none and window.supports("AudioContext") { @audio = AudioContext() }
  context = @audio else return
  match motion {
    :deal(_, _) => return
    :shred(row) => flutter(context, 0.0, 0.6, row.strip_count * 2)
    :shuffle(turn) if turn.move.shuffle == :riffle =>
      flutter(context, 0.55, 0.65, turn.before.pieces.size)
    :shuffle(_) => rustle(context, 0.1, 0.6, 900.0)
    :tape(turn) => for i in 0..turn.join_count() {
      rustle(context, F64(i) * 0.09, 0.12, 4200.0)
      chime(context, F64(i) * 0.09, i)
    }
    :celebrate(_) => for i, step in [0, 2, 3, 5, 7, 10] { chime(context, F64(i) * 0.11, step) }
  }
}

// Times are in seconds from now.
fn flutter(context: AudioContext, delay: F64, length: F64, count: Int) {
  for i in 0..count {
    rustle(
      context,
      delay + length * F64(i) / F64(count),
      0.05,
      if i % 2 == 0 { 1800.0 } else { 2500.0 },
    )
  }
}

fn rustle(context: AudioContext, delay: F64, length: F64, pitch: F64) {
  noise = AudioBufferSourceNode(context, buffer: white_noise(context, length))
  filter = BiquadFilterNode(context, type: :bandpass, frequency: pitch)
  noise.connect(filter)
  filter.connect(fading(context, delay, length, 0.5))
  noise.start(context.current_time + delay)
}

// `step` counts up a pentatonic scale, in which any notes sound well together.
fn chime(context: AudioContext, delay: F64, step: Int) {
  semitones = [0, 2, 4, 7, 9][step % 5] + step / 5 * 12
  tone =
    OscillatorNode(context, frequency: 392.0 * (2.0).pow(F64(semitones) / 12.0), type: :triangle)
  tone.connect(fading(context, delay, 0.7, 0.12))
  tone.start(context.current_time + delay)
  tone.stop(context.current_time + delay + 0.7)
}

fn fading(context: AudioContext, delay: F64, length: F64, loudness: F64) -> GainNode {
  start = context.current_time + delay
  volume = GainNode(context, gain: 0.0)
  volume.gain.set_value_at_time(0.001, start)
  volume.gain.linear_ramp_to_value_at_time(loudness, start + length * 0.05)
  volume.gain.exponential_ramp_to_value_at_time(0.001, start + length)
  volume.connect(context.destination)
  volume
}

fn white_noise(context: AudioContext, length: F64) -> AudioBuffer {
  size = (context.sample_rate * length).to_int_clamped(1, 1 << 20)
  var rng = random.new(size)
  buffer = context.create_buffer(1, size, context.sample_rate)
  buffer.copy_to_channel(List.filled_by(size, _ => F32(rng.float() * 2.0 - 1.0)), 0)
  buffer
}
