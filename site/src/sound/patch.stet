// A group of sounds that start together, and can be silenced together.
import browser
import random
import ../pitch { PitchClass, semitone }

pub type Patch {
  pub readonly context: AudioContext,
  pub readonly output: GainNode,
  // What's sent here is heard without the room's echo.
  pub readonly dry_output: GainNode,
  pub readonly noise: AudioBufferSourceNode,
  sources: List<AudioScheduledSourceNode>,
  room: GainNode,
  // The last node on the way from `output` to `room`.
  outlet: AudioNode,
  muted: List<PitchClass> = [],
}

pub fn Patch.new(church: Church) -> Patch {
  output = GainNode(church.context)
  output.connect(church.input)
  dry_output = GainNode(church.context)
  dry_output.connect(church.limiter)
  noise = AudioBufferSourceNode(church.context, buffer: church.noise, loop_value: true)
  noise.start()
  Patch {
    context: church.context,
    output,
    dry_output,
    noise,
    sources: [noise],
    room: church.input,
    outlet: output,
  }
}

pub fn Patch.start(edit self, oscillator: OscillatorNode) -> OscillatorNode {
  oscillator.start()
  @sources.push(oscillator)
  oscillator
}

// A volume control that starts silent, and is heard at `pan`, from -1 on the left to 1.
pub fn Patch.fader(self, pan: F64) -> GainNode {
  fader = GainNode(@context, gain: 0)
  fader.connect(StereoPannerNode(@context, pan: pan)).connect(@output)
  fader
}

// The overtones that aren't octaves begin a twelfth above the basses' lowest note, at B3, and have
// faded by B7.
const lowest_overtone = 59
const highest_overtone = 107

// Filters out a note in each octave, from `at` on. Otherwise a bass's F can ring with a C that's as
// loud as a sung one. Each cut is about a semitone wide, which spares the notes beside it.
pub fn Patch.mute(edit self, class: PitchClass, at: F64) {
  // A second set of filters would cut into the notes beside it.
  if @muted.has(class) { return }
  @muted.push(class)
  for note in pitch.first_from(lowest_overtone, class)..highest_overtone by 12 {
    filter =
      BiquadFilterNode(@context, type: :peaking, frequency: pitch.hertz(note * semitone), q: 140)
    filter.gain.set_target_at_time(-40, at, 0.01)
    @outlet.disconnect()
    @outlet.connect(filter).connect(@room)
    @outlet = filter
  }
}

// It fades first, since a sudden stop would click.
pub fn Patch.silence(self) {
  now = @context.current_time
  for output in [@output, @dry_output] { output.gain.set_target_at_time(0, now, 0.05) }
  for source in @sources { source.stop(now + 0.5) }
}

// The room that everything is heard in.
pub type Church {
  pub readonly context: AudioContext,
  input: GainNode,
  limiter: DynamicsCompressorNode,
  noise: AudioBuffer,
}

pub fn Church.new(context: AudioContext) -> Church {
  limiter = DynamicsCompressorNode(context, threshold: -8, knee: 6, ratio: 12)
  limiter.connect(context.destination)
  input = GainNode(context)
  input.connect(limiter)

  // Noise that dies away is a fair likeness of a large room's echoes.
  echoes = ConvolverNode(context, buffer: white_noise(context, seconds: 2.0, decay: 3.6))
  input
    .connect(BiquadFilterNode(context, type: :lowpass, frequency: 5000))
    .connect(echoes)
    .connect(GainNode(context, gain: 0.6))
    .connect(limiter)
  Church { context, input, limiter, noise: white_noise(context, seconds: 1.3, decay: 0.0) }
}

fn white_noise(context: AudioContext, seconds: F64, decay: F64) -> AudioBuffer {
  rate = context.sample_rate
  buffer = context.create_buffer(2, seconds * rate, rate)
  var rng = random.new(buffer.length)
  for channel in 0..2 {
    samples = List.filled_by(buffer.length, i => {
      F32((2.0 * rng.float() - 1.0) * (-decay * F64(i) / rate).exp())
    })

    buffer.copy_to_channel(samples, channel)
  }

  buffer
}
