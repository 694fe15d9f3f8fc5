// The synthesizer: four voices and a bell, in a hall. Times are in seconds on the context's clock.
import browser
import random
import ../rules/cue { Cue }
import ../rules/pitch { Voice }
import ./timbre

const voice_level = 0.11
pub const echo_seconds = 2.4

// A note that's sounding, or is about to.
type Held { envelope: GainNode, oscillators: List<OscillatorNode> }

pub type Choir {
  context: BaseAudioContext,
  volume: GainNode,
  hall: GainNode,
  // Each singer's place in the hall, from the bass up.
  stands: List<GainNode>,
  held: Map<Voice, Held> = Map(),
}

pub fn Choir.new(context: BaseAudioContext) -> Choir {
  (volume, hall) = (GainNode(context), GainNode(context))
  hall.connect(volume).connect(context.destination)

  // An echo cancels some frequencies and swells others, so the low notes are kept out of it.
  hall
    .connect(BiquadFilterNode(context, type: :highpass, frequency: 420, q: -3))
    .connect(ConvolverNode(context, buffer: echo(context)))
    .connect(GainNode(context, gain: 0.45))
    .connect(volume)

  var stands = List<GainNode>()
  for pan in [0.35, -0.35, 0.2, -0.15] {
    stand = GainNode(context)
    stand.connect(StereoPannerNode(context, pan: pan)).connect(hall)
    stands.push(stand)
  }

  Choir { context, volume, hall, stands }
}

// A hall's echo is noise that dies away, and gets duller as it does.
fn echo(context: BaseAudioContext) -> AudioBuffer {
  length = (echo_seconds * context.sample_rate).to_int_clamped(1, 1_000_000)
  buffer = context.create_buffer(2, length, context.sample_rate)
  for channel in 0..2 {
    var noise = random.new(channel), samples = List<F32>(), smoothed = 0.0
    for index in 0..length {
      left = 1.0 - F64(index) / F64(length)
      smoothed += (noise.float() - 0.5 - smoothed) * (0.08 + 0.4 * left)
      samples.push(F32(smoothed * left.powi(4)))
    }

    buffer.copy_to_channel(samples, channel)
  }

  buffer
}

pub fn Choir.sing(edit self, cue: Cue, at: F64) {
  @release(cue.voice, at)
  envelope = GainNode(@context, gain: 0)
  envelope.gain.set_target_at_time(voice_level, at, 0.035)
  envelope.connect(@stands[Int(cue.voice)])

  // A second tone that's faint and slightly sharp keeps the voice from sounding like an organ.
  wave = PeriodicWave(@context, imag: [0.0] + timbre.harmonics(cue), disable_normalization: true)
  tone = OscillatorNode(@context, frequency: cue.hertz, periodic_wave: wave)
  shadow = OscillatorNode(@context, frequency: cue.hertz, periodic_wave: wave, detune: 7)
  tone.connect(envelope)
  shadow.connect(GainNode(@context, gain: 0.3)).connect(envelope)

  // The vibrato grows as a note is held, and no two singers have the same rate.
  vibrato = OscillatorNode(@context, frequency: 4.7 + 0.3 * F64(Int(cue.voice)))
  cents = GainNode(@context, gain: 0)
  cents.gain.set_target_at_time(17, at + 0.15, 0.35)
  vibrato.connect(cents).connect(tone.detune)

  oscillators: List<OscillatorNode> = [tone, shadow, vibrato]
  for oscillator in oscillators { oscillator.start(at) }
  @held[cue.voice] = Held { envelope, oscillators }
}

pub fn Choir.hush(edit self, at: F64) {
  for voice in Voice.all { @release(voice, at) }
}

fn Choir.release(edit self, voice: Voice, at: F64) {
  note = @held.swap_remove(voice) else return

  // After a pause, this may come before the note's own start.
  note.envelope.gain.cancel_scheduled_values(at)
  note.envelope.gain.set_target_at_time(0, at, 0.025)
  for oscillator in note.oscillators { oscillator.stop(at + 0.3) }
}

pub fn Choir.chime(self, hertz: F64, at: F64) {
  for (ratio, level, decay) in [(1.0, 0.09, 0.45), (2.0, 0.04, 0.25), (4.2, 0.015, 0.1)] {
    tone = OscillatorNode(@context, frequency: hertz * ratio)
    envelope = GainNode(@context, gain: level)
    envelope.gain.set_target_at_time(0, at, decay)
    tone.connect(envelope).connect(@hall)
    tone.start(at)
    tone.stop(at + 8.0 * decay)
  }
}

// Brings one singer forward, or with none, evens them out.
pub fn Choir.feature(self, soloist: Voice?, at: F64) {
  for voice in Voice.all {
    level = if soloist is none { 1.0 } else if soloist == voice { 1.45 } else { 0.85 }
    @stands[Int(voice)].gain.set_target_at_time(level, at, 0.08)
  }
}

pub fn Choir.set_volume(self, level: F64, at: F64) {
  @volume.gain.set_target_at_time(level, at, 0.02)
}
