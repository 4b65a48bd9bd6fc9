// Every sound in the game, made with Web Audio.
import browser
import ./hall { Envelope, Hall, chance }
import ./sound_switch
import ./speakers { Cue, Speakers }

// The strength of each harmonic in a sung "ah", after a first entry that Web Audio ignores.
const vowel: List<F64> = [0.0, 1.0, 0.42, 0.1, 0.16, 0.09, 0.02, 0.01]

type Voice { tone: OscillatorNode, vibrato: OscillatorNode, fader: GainNode }

// A browser allows sound only after a click or a key press, so the hall is made for the first cue.
var opened_hall: Hall? = none
var voice: Voice? = none

// What she's singing, even while the sound is off.
var sung_hertz: F64? = none

// This is a task, and not part of the switch's `toggle`, because another tab can turn it too.
task follow_switch {
  restart on sound_switch.is_on

  // Cuing her note again stops it or starts it, whichever the switch now asks for.
  if @sung_hertz is some(hertz) { perform(:voice(hertz)) }
  if @opened_hall is some(hall) { hall.set_audible(sound_switch.is_on) }
}

pub data Synthesizer {}

pub Synthesizer is Speakers {
  fn play(self, cue: Cue) { perform(cue) }
}

fn perform(cue: Cue) {
  if cue is :voice(_) | :rest {
    release_voice()
    @sung_hertz = if cue is :voice(hertz) { hertz } else { none }
  }

  if cue is :rest or not sound_switch.is_on { return }
  if @opened_hall is none and window.supports("AudioContext") { @opened_hall = Hall() }
  hall = @opened_hall else return
  if cue is :voice(hertz) { @voice = sing(hall, hertz) }
  wake_and_play(hall, cue)
}

// A phone suspends the page's sound during a call, and doesn't always bring it back. Sounds that
// were started meanwhile would all play at once when it woke, so only the latest cue waits for it.
action wake_and_play(hall: Hall, cue: Cue) {
  restart if running

  if hall.context.state != :running {
    await hall.context.resume() catch _ { return }
  }

  match cue {
    :voice(_) | :rest => {}  // Her voice can't pile up, since each note releases the last.
    :chime(hertz) => chime(hall, hertz)
    :crash(hertz, glasses) => crash(hall, hertz, glasses)
    :applause => applaud(hall)
    :groan => groan(hall)
  }
}

// She scoops up to the note, and then lets the vibrato bloom.
fn sing(hall: Hall, hertz: F64) -> Voice {
  context = hall.context
  now = context.current_time
  tone =
    OscillatorNode(context, frequency: hertz, periodic_wave: PeriodicWave(context, imag: vowel))
  tone.detune.set_value_at_time(-70, now)
  tone.detune.linear_ramp_to_value_at_time(0, now + 0.12)

  vibrato = OscillatorNode(context, frequency: 5.7)
  depth = GainNode(context, gain: 0)
  depth.gain.set_target_at_time(45, now + 0.15, 0.3)
  vibrato.connect(depth).connect(tone.detune)

  fader = GainNode(context, gain: 0)
  fader.gain.set_target_at_time(0.17, now, 0.07)
  tone.connect(fader).connect(hall.input)
  tone.start()
  vibrato.start()
  Voice { tone, vibrato, fader }
}

fn release_voice() {
  Voice { tone, vibrato, fader } = @voice.take() else return
  now = tone.context.current_time
  fader.gain.set_target_at_time(0, now, 0.07)
  tone.stop(now + 0.6)
  vibrato.stop(now + 0.6)
}

// A glass's overtones aren't whole multiples of its pitch. They're faint and brief here, so that
// the pitch is what's heard.
fn chime(hall: Hall, hertz: F64) {
  hall.tone(hertz, Envelope { peak: 0.35, length: 2.2 })
  hall.tone(hertz * 2.32, Envelope { peak: 0.07, length: 0.5 })
  hall.tone(hertz * 4.25, Envelope { peak: 0.04, length: 0.2 })
}

// The crack comes first, then the tinkle of shards, and then the glug of the drink.
fn crash(hall: Hall, hertz: F64, glasses: Int) {
  hall.tone(hertz, Envelope { peak: 0.2, length: 0.4 })
  hall.burst(5200.0, Envelope { peak: 0.55, length: 0.4 })
  for _ in 0..8 + glasses * 4 {
    hall.tone(2600.0 + 5000.0 * chance(), Envelope {
      delay: 0.45 * chance(),
      peak: 0.05,
      length: 0.16,
    })
  }

  for i in 0..5 {
    delay = 0.35 + 0.06 * F64(i)
    bubble = hall.tone(280.0 + 260.0 * chance(), Envelope { delay, peak: 0.13, length: 0.12 })
    bubble.detune.set_target_at_time(1200, hall.context.current_time + delay, 0.06)
  }
}

fn applaud(hall: Hall) {
  for i, hertz in [261.63, 329.63, 392.0, 523.25] {
    hall.tone(hertz, Envelope { delay: 0.08 * F64(i), peak: 0.12, length: 2.5 }).type = :triangle
  }

  for _ in 0..150 {
    delay = 0.2 + 2.6 * chance()
    hall.burst(900.0 + 1800.0 * chance(), Envelope {
      delay,
      peak: 0.5 - 0.16 * delay,
      length: 0.08,
    })
  }
}

// Four notes from the brass, each a semitone lower.
fn groan(hall: Hall) {
  for i, hertz in [233.08, 220.0, 207.65, 196.0] {
    length = if i == 3 { 2.0 } else { 0.7 }
    hall.tone(hertz, Envelope { delay: 0.3 * F64(i), peak: 0.12, length }).type = :sawtooth
  }
}
