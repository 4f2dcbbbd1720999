// Turns the recipes in voices.stet into Web Audio nodes. Times here are in seconds.
import browser
import random
import ./voices { Curve, Layer }

const volume = 0.8
const reverb_share = 0.2
const reverb_seconds = 1.1
const noise_seconds = 2.0

// Whatever is connected to `mix` is heard, with the reverberation of a small stone room.
pub type Synth { context: AudioContext, noise: AudioBuffer, mix: GainNode }

pub fn Synth.new(context: AudioContext) -> Synth {
  mix = GainNode(context, gain: volume)
  reverb = ConvolverNode(context, buffer: noise_buffer(context, 2, reverb_seconds, fade: 7.0))
  mix.connect(context.destination)
  mix.connect(reverb).connect(GainNode(context, gain: reverb_share)).connect(context.destination)
  Synth { context, noise: noise_buffer(context, 1, noise_seconds), mix }
}

fn noise_buffer(
  context: AudioContext,
  channels: Int,
  seconds: F64,
  fade: F64 = 0.0,
) -> AudioBuffer {
  length = (seconds * context.sample_rate).to_int() else panic("a sample rate is a finite number")
  buffer = context.create_buffer(channels, length, context.sample_rate)
  var rng = random.new(1)
  for channel in 0..channels {
    var samples = List<F32>()
    for i in 0..length {
      samples.push(F32((2.0 * rng.float() - 1.0) * (-fade * F64(i) / F64(length)).exp()))
    }

    buffer.copy_to_channel(samples, channel)
  }

  buffer
}

// A new way into the mix. Closing it silences all that is played through it.
pub fn Synth.open_valve(self) -> GainNode {
  valve = GainNode(@context)
  valve.connect(@mix)
  valve
}

pub fn Synth.close_valve(self, valve: GainNode, fade: Curve) {
  now = @context.current_time
  follow(valve.gain, fade, now)
  valve.gain.set_value_at_time(0, now + fade[fade.size - 1].0)
}

// `pan` runs from -1 at the left to 1 at the right.
pub fn Synth.play(self, layers: [Layer], start: F64, pan: F64, valve: GainNode) {
  panner = StereoPannerNode(@context, pan: pan)
  panner.connect(valve)
  for layer in layers {
    source = @source_for(layer, start)
    level = GainNode(@context, gain: 0)
    follow(level.gain, layer.level, start)
    @filtered(source, layer).connect(level).connect(panner)
    source.start(start)
    source.stop(start + layer.length())
  }
}

fn Synth.source_for(self, layer: Layer, start: F64) -> AudioScheduledSourceNode {
  shape: OscillatorType = match layer.wave {
    :noise => return AudioBufferSourceNode(@context, buffer: @noise, loop_value: true)
    :sine => :sine
    :triangle => :triangle
    :sawtooth => :sawtooth
    :square => :square
  }

  tone = OscillatorNode(@context, type: shape)
  follow(tone.frequency, layer.pitch, start)
  if layer.vibrato is some(vibrato) {
    wobble = OscillatorNode(@context, frequency: vibrato.hertz)
    wobble.connect(GainNode(@context, gain: vibrato.cents)).connect(tone.detune)
    wobble.start(start)
    wobble.stop(start + layer.length())
  }

  tone
}

fn Synth.filtered(self, source: AudioNode, layer: Layer) -> AudioNode {
  band = layer.band else return source
  source.connect(
    BiquadFilterNode(@context, type: :bandpass, frequency: band.hertz, q: band.sharpness)
  )
}

fn follow(setting: AudioParam, curve: Curve, start: F64) {
  for i, (time, value) in curve {
    if i == 0 {
      setting.set_value_at_time(value, start + time)
    } else {
      setting.exponential_ramp_to_value_at_time(value, start + time)
    }
  }
}
