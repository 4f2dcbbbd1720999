import ./course { Phase }
import ./judge { Pace }
import ./round { Round }
import ./score { cues_for }
import ./wall { lines }

// A browser refuses a curve that touches zero, and one that starts or stops loud makes a click.
fn is_playable(layer: Layer) -> Bool {
  is_smooth = layer.level[0] == (0.0, silence) and layer.level.last() == (layer.length(), silence)
  is_smooth
    and is_rising_in_time(layer.level)
    and is_rising_in_time(layer.pitch)
    and (layer.level + layer.pitch).all(point => point.1 > 0.0)
}

fn is_rising_in_time(curve: Curve) -> Bool {
  for i in 1..curve.size {
    if curve[i].0 <= curve[i - 1].0 { return false }
  }

  true
}

test "every sound of every round can be played" {
  (pace, phase) = (each(Pace.all), each(Phase.all))
  for line in lines {
    for cue in cues_for(Round { row: line.row, pace, previous: :along, phase, start: 0 }) {
      expect layers_of(cue.sound, F64(cue.length) / 1000.0).all(is_playable)
    }
  }
}

test "the bells, the knock and the briefest tap of the pipe can be played" {
  for rank in 1..=4 { expect layers_of(:bell(rank), 0.0).all(is_playable) }

  expect layers_of(:knock, 0.0).all(is_playable)
  expect pipe(:mi, 0.0).all(is_playable)
}

test "an echo swells until its cue, and is cut off when the press would have begun" {
  lead = lead_of(:echo(:mi))
  for layer in layers_of(:echo(:mi), 0.5) {
    (time, value) = layer.level[3]
    expect is_playable(layer) and layer.level.all(point => point.1 <= value)
    expect (time - lead).abs() < 0.0001 and (layer.length() - lead - 0.5).abs() < 0.0001
  }
}

test "a bird is heard from the start of its beat, and stops before a rest would begin" {
  (pace, bird) = (each(Pace.all), each(Bird.all))
  seconds = F64(bird.sung * pace.beat) / 1000.0
  for layer in layers_of(:song(bird, :do), seconds) {
    expect layer.level[1].0 <= 0.015 and layer.level[1].1 > 0.01
    expect layer.length() < seconds
  }
}

fn peak_of(layer: Layer) -> F64 {
  layer.level.map(point => point.1).max() else panic("a layer has a level")
}

// The loudest pitched layer, which is the one by which a sound is known.
fn body_of(sound: Sound, seconds: F64 = 0.45) -> Layer {
  var tones = layers_of(sound, seconds).filter(layer => layer.wave != :noise)
  tones.sort_with((a, b) => peak_of(a) > peak_of(b))
  tones[0]
}

fn pitch_of(sound: Sound) -> F64 { body_of(sound).pitch[0].1 }

const steps = List.filled_by(8, height => Sound.step(height))
const counts: List<Sound> = [:clap(false), :clap(true), :stamp(false), :stamp(true)]
const verdicts: List<Sound> = [:bell(1), :bell(2), :bell(3), :bell(4), :knock]

test "every signal strikes at once, at five times the drone's level or more" {
  for sound in steps + counts + verdicts + [:pulse] {
    (time, level) = body_of(sound).level[1]
    expect time <= 0.01 and level >= 0.125
    expect level >= 5.0 * peak_of(body_of(:drone, seconds: 5.0))
    expect 120.0 <= pitch_of(sound) <= 4000.0
  }
}

test "a sound that keeps time lasts long enough to hear, and is over by the next beat" {
  for sound in steps + counts + [:pulse] {
    expect body_of(sound).length() >= 0.1
    for pace in Pace.all {
      expect layers_of(sound, 0.0).all(layer => layer.length() < F64(pace.beat) / 1000.0)
    }
  }
}

test "every stamp is more than an octave below every clap, and rings twice as long" {
  (stone, wood) = (Sound.stamp(each(false, true)), Sound.clap(each(false, true)))
  expect 2.0 * pitch_of(stone) < pitch_of(wood)
  expect body_of(stone).length() >= 2.0 * body_of(wood).length()
}

test "a stamp's pitch falls as it dies away, and a clap's is steady" {
  is_last = each(false, true)
  expect body_of(:stamp(is_last)).pitch.any(point => point.1 < 0.75 * pitch_of(:stamp(is_last)))
  expect body_of(:clap(is_last)).pitch.all(point => point.1 == pitch_of(:clap(is_last)))
}

test "the last of a count is at least a fourth above the others" {
  expect pitch_of(:clap(true)) >= 1.33 * pitch_of(:clap(false))
  expect pitch_of(:stamp(true)) >= 1.33 * pitch_of(:stamp(false))
}

test "each footstep is over a semitone above the last, and the count is an octave from the walk" {
  for i in 1..steps.size { expect pitch_of(steps[i]) > 1.06 * pitch_of(steps[i - 1]) }

  expect 2.0 * pitch_of(:stamp(false)) < pitch_of(steps[7])
  expect 2.0 * pitch_of(steps[0]) < pitch_of(:clap(false))
}

test "the bell rises with each lamp, and is two octaves above the knock" {
  for rank in 2..=4 {
    expect pitch_of(:bell(rank)) > 1.06 * pitch_of(:bell(rank - 1))
  }

  expect pitch_of(:bell(1)) > 4.0 * pitch_of(:knock)
}

test "the birds can be told apart by their pitch, and the owl's hoot lasts into its second beat" {
  expect pitch_of(:song(:chick, :do)) > 1.5 * pitch_of(:song(:owl, :do))
  expect pitch_of(:song(:owl, :do)) > 1.5 * pitch_of(:song(:vulture, :do))
  beat = F64(each(Pace.all).beat) / 1000.0
  owl = body_of(:song(:owl, :do), seconds: 2.0 * beat)
  expect owl.level.any(((time, level)) => time > 1.5 * beat and level > 0.1)
}
