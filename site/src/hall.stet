// The room that everything is played in, and the two kinds of sound that the instruments are made
// of.
import browser

pub type Hall {
  pub readonly context: AudioContext,
  pub readonly input: GainNode,
  output: GainNode,
  hiss: AudioBuffer,
}

pub fn Hall.new() -> Hall {
  context = AudioContext()
  input = GainNode(context, gain: 0.7)
  echo = ConvolverNode(context, buffer: noise(context, decay: 6.0))
  limiter = DynamicsCompressorNode(context)
  output = GainNode(context)
  input.connect(limiter).connect(output).connect(context.destination)
  input.connect(echo).connect(GainNode(context, gain: 0.4)).connect(limiter)
  Hall { context, input, output, hiss: noise(context, decay: 0.0) }
}

// This covers the sounds that have already begun, and their echo. The brief fade avoids a click.
pub fn Hall.set_audible(self, is_audible: Bool) {
  @output.gain.set_target_at_time(if is_audible { 1 } else { 0 }, @context.current_time, 0.008)
}

// Two seconds of stereo noise. When it dies away, it's a fair imitation of a hall's echo.
fn noise(context: AudioContext, decay: F64 = 0.0) -> AudioBuffer {
  buffer = context.create_buffer(2, context.sample_rate * 2.0, context.sample_rate)
  length = buffer.length
  for channel in 0..2 {
    var samples = List<F32>()
    for i in 0..length {
      samples.push(F32((chance() * 2.0 - 1.0) * (-decay * F64(i) / F64(length)).exp()))
    }

    buffer.copy_to_channel(samples, channel)
  }

  buffer
}

// A random number from 0 up to 1.
pub fn chance() -> F64 { F64(Random.below(10_000)) / 10_000.0 }

// A sound that starts `delay` seconds from now, jumps to `peak`, and fades out over `length`
// seconds.
pub data Envelope { delay: F64 = 0.0, peak: F64, length: F64 }

pub fn Hall.tone(self, hertz: F64, envelope: Envelope) -> ignorable OscillatorNode {
  tone = OscillatorNode(@context, frequency: hertz)
  tone.connect(@schedule(tone, envelope))
  tone
}

// Noise in a band around this frequency.
pub fn Hall.burst(self, hertz: F64, envelope: Envelope) {
  source = AudioBufferSourceNode(@context, buffer: @hiss)
  band = BiquadFilterNode(@context, type: :bandpass, frequency: hertz, q: 0.9)
  source.connect(band).connect(@schedule(source, envelope))
}

// Starts and stops the source, and returns the fader to send it through.
fn Hall.schedule(self, source: AudioScheduledSourceNode, envelope: Envelope) -> GainNode {
  start = @context.current_time + envelope.delay
  fader = GainNode(@context, gain: 0)
  fader.gain.set_value_at_time(0, start)
  fader.gain.linear_ramp_to_value_at_time(envelope.peak, start + 0.004)
  fader.gain.exponential_ramp_to_value_at_time(0.0005, start + envelope.length)
  fader.connect(@input)
  source.start(start)
  source.stop(start + envelope.length)
  fader
}
