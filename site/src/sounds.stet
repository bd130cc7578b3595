// The game's sounds: a dull scrape for carving, a glassy hiss for grinding, and chimes.
import browser
import random
import storage
import ./mineral { Mineral, Rank }
import ./world { Touch }

// The two noises play all the time, and only their volumes change.
type Speakers { context: AudioContext, carving: GainNode, grinding: GainNode }

var speakers: Speakers? = none

live muting = storage.slot("muted", false)
pub live is_muted = @muting.value

pub fn toggle() { @muting.set(not @is_muted) }

// A browser only allows sound after a press, and Escape doesn't count. So each press tries again.
pub fn wake() {
  if @speakers is some(output) { return resume(output.context) }
  if not window.supports("AudioContext") { return }
  context = AudioContext()
  @speakers = Speakers {
    context,
    carving: noise(context, 420.0, 0.9),
    grinding: noise(context, 3600.0, 5.0),
  }
}

action resume(context: AudioContext) {
  restart if running

  if context.state != :running { await context.resume() }
}

fn noise(context: AudioContext, frequency: F64, resonance: F64) -> GainNode {
  var rng = random.new(1)
  samples = List.filled_by(44_100, _ => F32(rng.float() * 2.0 - 1.0))
  buffer = AudioBuffer(length: samples.size, sample_rate: 44_100)
  buffer.copy_to_channel(Float32Array(samples), 0)
  source = AudioBufferSourceNode(context, buffer: buffer, loop_value: true)
  filter = BiquadFilterNode(context, type: :bandpass, frequency: frequency, q: resonance)
  volume = GainNode(context, gain: 0)
  source.connect(filter)
  filter.connect(volume)
  volume.connect(context.destination)
  source.start()
  volume
}

pub fn scrape(touches: [Touch], stone: Mineral) {
  output = @speakers else return
  if @is_muted { return }
  swell(output.context, output.carving, 0.15 * mm_lost(touches, stone, :harder).sqrt())
  swell(output.context, output.grinding, 0.25 * mm_lost(touches, stone, :softer).sqrt())
}

fn mm_lost(touches: [Touch], stone: Mineral, rank: Rank) -> F64 {
  touches.filter(touch => stone.against(touch.ground) == rank).sum(touch => touch.mm_lost())
}

// The noise dies away by itself, so it can't be left on if the frames stop.
fn swell(context: AudioContext, volume: GainNode, loudness: F64) {
  if loudness < 0.01 { return }
  now = context.current_time
  volume.gain.cancel_scheduled_values(now)
  volume.gain.set_target_at_time(min(loudness, 0.6), now, 0.005)
  volume.gain.set_target_at_time(0, now + 0.03, 0.03)
}

// Plays the notes, which are in hertz, one just after another.
pub fn chime(notes: [F64]) {
  context = @speakers?.context else return
  if @is_muted { return }
  for i, frequency in notes {
    start = context.current_time + 0.09 * F64(i)
    tone = OscillatorNode(context, frequency: frequency)
    volume = GainNode(context)
    volume.gain.set_value_at_time(0.14, start)
    volume.gain.exponential_ramp_to_value_at_time(0.001, start + 1.0)
    tone.connect(volume)
    volume.connect(context.destination)
    tone.start(start)
    tone.stop(start + 1.0)
  }
}
