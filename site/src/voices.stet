// A recipe for each sound, as plain data. Times here are in seconds from the sound's start.
import ./birds { Bird, Pitch }
import ./cue { Sound }

// Do is the G above middle C.
const do_hertz = 392.0

// Levels move along exponential curves, which can't reach zero.
pub const silence = 0.0005

pub type Wave = sine | triangle | sawtooth | square | noise

// A curve is a list of times, each with the value that is reached by then.
pub type Curve = List<(F64, F64)>

// Lets through what is near `hertz`, and less of the rest as `sharpness` grows.
pub data Band { hertz: F64, sharpness: F64 }

pub data Vibrato { hertz: F64, cents: F64 }

pub data Layer {
  wave: Wave,
  level: Curve,
  pitch: Curve = [],
  band: Band? = none,
  vibrato: Vibrato? = none,
}

pub fn Layer.length(self) -> F64 { @level[@level.size - 1].0 }

pub fn layers_of(sound: Sound, seconds: F64) -> List<Layer> {
  match sound {
    :song(:owl, pitch) => hoot(hertz_of(pitch.semitones - 12), seconds)
    :song(:chick, pitch) => pip(hertz_of(pitch.semitones + 12))
    :song(:vulture, pitch) => rasp(hertz_of(pitch.semitones - 24), seconds)
    :flute(pitch) => flute(hertz_of(pitch.semitones), seconds)
    :echo(pitch) => pipe(pitch, seconds).map(run_backward)
    :harp(semitones) => pluck(hertz_of(semitones - 12))
    :drone => drone(seconds)
    :pulse => [thud(190.0, 0.18, 0.18), hiss(2600.0, 1.0, 0.14, 0.05)]
    :clap(is_last) => clap(if is_last { 1500.0 } else { 1000.0 })
    :step(height) => footstep(hertz_of(2 * height - 5))
    :scrape => [Layer { wave: :noise, band: Band { hertz: 1300.0, sharpness: 1.5 }, level: grit }]
    :stamp(is_last) => stamp(if is_last { 330.0 } else { 220.0 })
    :bell(rank) => bell(hertz_of(12 + Pitch.all[rank].semitones))
    :knock => [thud(130.0, 0.4, 0.3), thud(138.0, 0.2, 0.5), hiss(320.0, 2.0, 1.2, 0.25)]
  }
}

// How long before its cue a sound has to start. An echo opens with what was the pipe's dying away.
pub fn lead_of(sound: Sound) -> F64 {
  if sound is :echo(_) { pipe_tail[pipe_tail.size - 1].0 } else { 0.0 }
}

// The waver tells an echo from the live pipe, even on one speaker.
fn run_backward(layer: Layer) -> Layer {
  level = layer.level.reversed().map(((time, value)) => (layer.length() - time, value))
  Layer { ..layer, level, vibrato: Vibrato { hertz: 7.0, cents: 18.0 } }
}

fn hertz_of(semitones: Int) -> F64 { do_hertz * 2.0.pow(F64(semitones) / 12.0) }

fn steady(hertz: F64) -> Curve { [(0.0, hertz)] }

fn struck(peak: F64, seconds: F64) -> Curve { [(0.0, silence), (0.004, peak), (seconds, silence)] }

fn sustained(peak: F64, seconds: F64) -> Curve {
  [
    (0.0, silence),
    (0.012, peak * 0.5),
    (0.05, peak),
    (seconds - 0.08, peak * 0.7),
    (seconds, silence),
  ]
}

fn thud(hertz: F64, peak: F64, seconds: F64) -> Layer {
  Layer {
    wave: :triangle,
    pitch: [(0.0, hertz), (seconds, hertz * 0.6)],
    level: struck(peak, seconds),
  }
}

fn hiss(hertz: F64, sharpness: F64, peak: F64, seconds: F64) -> Layer {
  Layer { wave: :noise, band: Band { hertz, sharpness }, level: struck(peak, seconds) }
}

fn ring(hertz: F64, peak: F64, seconds: F64) -> Layer {
  Layer { wave: :sine, pitch: steady(hertz), level: struck(peak, seconds) }
}

fn hoot(hertz: F64, seconds: F64) -> List<Layer> {
  [(1.0, 0.26), (2.0, 0.09), (3.0, 0.025)].map(((harmonic, peak)) => {
    tone = hertz * harmonic
    Layer {
      wave: :sine,
      pitch: [(0.0, tone * 0.88), (0.06, tone), (seconds - 0.2, tone), (seconds, tone * 0.93)],
      level: sustained(peak, seconds - 0.03),
      vibrato: Vibrato { hertz: 6.0, cents: 14.0 },
    }
  })
}

fn pip(hertz: F64) -> List<Layer> {
  pitch: Curve = [(0.0, hertz * 0.75), (0.025, hertz)]
  [
    Layer {
      wave: :triangle,
      pitch,
      level: [(0.0, silence), (0.006, 0.26), (0.08, 0.15), (0.17, silence)],
    },
  ]
}

// A very fast vibrato roughens the note, and two bands give it a throat.
fn rasp(hertz: F64, seconds: F64) -> List<Layer> {
  throat = [650.0, 1500.0].map(formant => Layer {
    wave: :sawtooth,
    pitch: [(0.0, hertz * 1.1), (0.08, hertz)],
    level: sustained(0.36, seconds * 0.85),
    band: Band { hertz: formant, sharpness: 2.0 },
    vibrato: Vibrato { hertz: 43.0, cents: 170.0 },
  })

  breath = Layer {
    wave: :noise,
    band: Band { hertz: 2400.0, sharpness: 2.0 },
    level: sustained(0.14, seconds * 0.8),
  }

  throat + [breath]
}

fn flute(hertz: F64, seconds: F64) -> List<Layer> {
  vibrato = Vibrato { hertz: 5.0, cents: 11.0 }
  length = seconds + 0.05
  [
    Layer { wave: :triangle, pitch: steady(hertz), level: sustained(0.25, length), vibrato },
    Layer { wave: :sine, pitch: steady(hertz * 2.0), level: sustained(0.05, length), vibrato },
    Layer {
      wave: :noise,
      band: Band { hertz: hertz * 2.0, sharpness: 9.0 },
      level: sustained(0.16, length),
    },
  ]
}

fn pluck(hertz: F64) -> List<Layer> {
  [
    ring(hertz, 0.13, 2.6),
    ring(hertz * 2.0, 0.08, 1.7),
    ring(hertz * 3.0, 0.04, 0.9),
    ring(hertz * 4.0, 0.02, 0.5),
  ]
}

// The drone is la with its fifth, which makes the line sound minor.
fn drone(seconds: F64) -> List<Layer> {
  level: Curve = [
    (0.0, silence),
    (0.1, 0.012),
    (0.6, 0.025),
    (seconds - 0.5, 0.025),
    (seconds, 0.01),
    (seconds + 0.1, silence),
  ]
  [-15, -8].map(semitones => Layer { wave: :triangle, pitch: steady(hertz_of(semitones)), level })
}

fn clap(hertz: F64) -> List<Layer> { [ring(hertz, 0.22, 0.12), hiss(hertz * 2.0, 1.5, 0.6, 0.08)] }

fn footstep(hertz: F64) -> List<Layer> {
  [thud(hertz, 0.36, 0.24), ring(hertz * 2.76, 0.15, 0.14), hiss(hertz * 5.0, 3.0, 0.6, 0.16)]
}

const grit: Curve = [(0.0, silence), (0.05, 0.3), (0.13, 0.06), (0.22, 0.35), (0.34, silence)]

fn stamp(hertz: F64) -> List<Layer> {
  [thud(hertz, 0.4, 0.3), thud(hertz / 2.0, 0.2, 0.3), hiss(hertz * 4.0, 1.5, 0.8, 0.2)]
}

fn bell(hertz: F64) -> List<Layer> {
  [ring(hertz, 0.15, 1.6), ring(hertz * 1.5, 0.05, 1.2), ring(hertz * 2.76, 0.04, 0.5)]
}

// What share of the pipe's level is left, at each time after the key is let go.
pub const pipe_tail: Curve = [(0.0, 1.0), (0.05, 0.5), (0.22, 0.15), (0.3, silence)]

// The player's own reed pipe, blown for `seconds`.
pub fn pipe(pitch: Pitch, seconds: F64) -> List<Layer> {
  attack = 0.008
  release = max(seconds, 2.0 * attack)
  [(Wave.triangle, 0.19), (Wave.square, 0.035)].map(((wave, peak)) => {
    onset: Curve = [(0.0, silence), (attack, peak)]
    tail = pipe_tail.map(((time, share)) => (release + time, max(peak * share, silence)))
    Layer { wave, pitch: steady(hertz_of(pitch.semitones)), level: onset + tail }
  })
}
