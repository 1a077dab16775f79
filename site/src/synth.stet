// The instruments, built from the browser's oscillators.
import browser
import random
import ./muting { Machine }
import ./schedule { Note }
import ./score { Voice }
import ./speakers { is_canceled }

// The generators sound nearly alike, so that the ear mixes up their notes. `ring` is how many
// steps a note takes to fall to about a third.
data Timbre { harmonics: List<F64>, loudness: F64, attack: F64, ring: F64, pan: F64 }

fn timbre(voice: Voice) -> Timbre {
  match voice {
    :steady => generator([1.0, 0.5, 0.3, 0.12, 0.08, 0.04], -0.45)
    :drifting => generator([1.0, 0.4, 0.36, 0.1, 0.1, 0.03], 0.45)
    :bell => Timbre {
      harmonics: [1.0, 0.3, 0.0, 0.6, 0.0, 0.0, 0.0, 0.0, 0.0, 0.12],
      loudness: 0.16,
      attack: 0.004,
      ring: 0.8,
      pan: 0.0,
    }
  }
}

fn generator(harmonics: [F64], pan: F64) -> Timbre {
  Timbre { harmonics, loudness: 0.19, attack: 0.012, ring: 0.5, pan }
}

// A note is too quiet to hear after this many of its timbre's rings.
const rings_to_silence = 7.0

// This is the D two octaves below every scale.
const hum_hertz = 73.416
const hum_harmonics: List<F64> = [1.0, 0.8, 0.35, 0.15, 0.0, 0.06]
const hum_loudness = 0.028

data Instrument { wave: PeriodicWave, output: AudioNode }
data Booking { start: F64, end: F64, envelope: GainNode }
data Hum { tone: OscillatorNode, level: GainNode }

pub type Synth {
  pub readonly context: AudioContext,
  master: GainNode,
  instruments: List<Instrument>,
  steady_hum: Hum,
  drifting_hum: Hum,
  bookings: List<Booking> = [],
}

pub fn Synth.new() -> Synth {
  context = AudioContext(latency_hint: :balanced)
  master = GainNode(context)
  master.connect(context.destination)
  master.connect(hall(context)).connect(GainNode(context, gain: 0.35)).connect(context.destination)

  steady_hum = start_hum(context, :steady, master)
  drifting_hum = start_hum(context, :drifting, master)

  instruments = Voice.all.map(voice => Instrument {
    wave: wave_of(context, timbre(voice).harmonics),
    output: placed(context, voice, master),
  })

  Synth { context, master, instruments, steady_hum, drifting_hum }
}

pub fn Synth.book(edit self, note: Note) {
  Timbre { loudness, attack, ring, .. } = timbre(note.voice)
  instrument = @instruments[Int(note.voice)]
  decay = ring * note.seconds
  end = note.start + rings_to_silence * decay

  envelope = GainNode(@context, gain: 0)
  envelope.gain.set_value_at_time(0, note.start)
  envelope.gain.linear_ramp_to_value_at_time(loudness * note.level, note.start + attack)
  envelope.gain.set_target_at_time(0, note.start + attack, decay)

  tone = OscillatorNode(@context, frequency: note.hertz, periodic_wave: instrument.wave)
  tone.connect(envelope).connect(instrument.output)
  tone.start(note.start)
  tone.stop(end)

  now = @context.current_time
  @unplug(booking => booking.end < now)
  @bookings.push(Booking { start: note.start, end, envelope })
}

pub fn Synth.cancel_from(edit self, time: F64) {
  @unplug(booking => is_canceled(booking.start, time))
  @drifting_hum.tone.frequency.cancel_scheduled_values(time)
  for hum in [@steady_hum, @drifting_hum] { hum.level.gain.cancel_scheduled_values(time) }
}

fn Synth.unplug(edit self, is_unwanted: fn(Booking) -> Bool) {
  for booking in @bookings {
    if is_unwanted(booking) { booking.envelope.disconnect() }
  }

  @bookings.retain(booking => not is_unwanted(booking))
}

pub fn Synth.set_humming(self, machine: Machine, is_humming: Bool, time: F64) {
  hum = if machine == :steady { @steady_hum } else { @drifting_hum }

  // A step that was too near for Pause to cancel would otherwise bring the hum back.
  hum.level.gain.cancel_scheduled_values(time)
  hum.level.gain.set_target_at_time(if is_humming { hum_loudness } else { 0.0 }, time, 0.2)
}

// The two hums beat against each other during a slip, as those of real machines do.
pub fn Synth.set_hum_speed(self, speed: F64, time: F64) {
  @drifting_hum.tone.frequency.set_value_at_time(hum_hertz * speed, time)
}

pub fn Synth.set_volume(self, volume: F64) {
  @master.gain.set_target_at_time(volume * volume, @context.current_time, 0.01)
}

fn start_hum(context: AudioContext, voice: Voice, output: AudioNode) -> Hum {
  tone =
    OscillatorNode(context, frequency: hum_hertz, periodic_wave: wave_of(context, hum_harmonics))
  level = GainNode(context, gain: 0)
  tone.connect(level).connect(placed(context, voice, output))
  tone.start()
  Hum { tone, level }
}

fn placed(context: AudioContext, voice: Voice, output: AudioNode) -> AudioNode {
  panner = StereoPannerNode(context, pan: timbre(voice).pan)
  panner.connect(output)
  panner
}

fn wave_of(context: AudioContext, harmonics: [F64]) -> PeriodicWave {
  // The browser's first term is a constant offset, and not a harmonic.
  PeriodicWave(context, imag: [0.0] + harmonics, disable_normalization: true)
}

// The echo of a large room, made from noise that dies away.
fn hall(context: AudioContext) -> ConvolverNode {
  length = (1.6 * context.sample_rate).to_int() else panic("the sample rate isn't a number")
  echo = context.create_buffer(2, length, context.sample_rate)
  var noise = random.new(1)
  for channel in 0..2 {
    var samples = List<F32>(), muffled = 0.0
    for i in 0..length {
      muffled += 0.3 * (noise.float() - 0.5 - muffled)
      samples.push(F32(muffled * (1.0 - F64(i) / F64(length)).pow(4.0)))
    }

    echo.copy_to_channel(samples, channel)
  }

  ConvolverNode(context, buffer: echo)
}
