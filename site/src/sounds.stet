// The sounds, which are all made on the spot.
import browser
import random
import storage
import ./rules/depth { Depth, is_too_deep }
import ./rules/journey { Event, Journey }

live muting = storage.slot("ballots-across-the-river.muted", false)
pub live is_muted = @muting.value

// A browser allows sound only after a click or a key press, so this is made when it's first needed.
var audio: AudioContext? = none

// She refuses on every tick that she's driven at deep water, but grumbles only now and then.
var next_grumble = 0.0

pub fn toggle_muting() { @muting.set(not @is_muted) }

pub fn play(event: Event, journey: Journey) {
  if @is_muted { return }
  if @audio is none and window.supports("AudioContext") { @audio = AudioContext() }
  context = @audio else return
  match event {
    :sounded(square) => plop(context, journey.wader.charted_depth(square) else return)
    :refused(_) => grumble(context)
    :soaked => splash(context, 0.7)
    :washed_out => splash(context, 2.0)
    :arrived => trumpet(context)
  }
}

// The deeper the water, the lower the note, so a player can hear the bed fall away.
fn plop(context: AudioContext, depth: Depth) {
  if depth == 0 { return }
  pitch = 900.0 * (-F64(depth) / 14.0).exp2()
  if is_too_deep(depth) {
    glide(context, :triangle, [pitch * 0.6, pitch * 0.4], 0.25, 0.16)
  } else {
    glide(context, :sine, [pitch, pitch * 1.5], 0.13, 0.1)
  }
}

fn grumble(context: AudioContext) {
  if context.current_time < @next_grumble { return }
  @next_grumble = context.current_time + 2.0
  glide(context, :sawtooth, [70.0, 95.0, 80.0, 55.0], 0.8, 0.12)
}

fn trumpet(context: AudioContext) {
  for detuning in [1.0, 1.03] {
    pitches = [300.0, 560.0, 620.0, 590.0, 640.0, 480.0].map(pitch => pitch * detuning)
    glide(context, :sawtooth, pitches, 1.1, 0.09)
  }
}

// A tone that slides evenly through these pitches.
fn glide(context: AudioContext, wave: OscillatorType, pitches: [F64], seconds: F64, loudness: F64) {
  tone = OscillatorNode(context, type: wave)
  tone.frequency.set_value_curve_at_time(pitches, context.current_time, seconds)
  sound_out(context, tone, seconds, loudness)
}

fn splash(context: AudioContext, seconds: F64) {
  length = (context.sample_rate * seconds).to_int_clamped(1)
  buffer = AudioBuffer(length: length, sample_rate: context.sample_rate)
  var rng = random.new(length), hiss = List<F32>()
  for _ in 0..length { hiss.push(F32(rng.float() * 2.0 - 1.0)) }
  buffer.copy_to_channel(Float32Array(hiss), 0)
  sound_out(context, AudioBufferSourceNode(context, buffer: buffer), seconds, 0.35)
}

fn sound_out(context: AudioContext, source: AudioScheduledSourceNode, seconds: F64, loudness: F64) {
  now = context.current_time
  muffler = BiquadFilterNode(context, frequency: 1600, type: :lowpass)
  volume = GainNode(context)
  volume.gain.set_value_curve_at_time(
    [0.0, loudness, loudness * 0.7, loudness * 0.3, 0.0],
    now,
    seconds,
  )
  source.connect(muffler)
  muffler.connect(volume)
  volume.connect(context.destination)
  source.start(now)
  source.stop(now + seconds)
}
