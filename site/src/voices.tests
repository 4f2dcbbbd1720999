import ./course { Phase }
import ./judge { Pace }
import ./round { Round }
import ./score { cues_for }
import ./wall { lines }

// A browser refuses a curve that touches zero, and one that starts or stops loud makes a click.
fn is_playable(layer: Layer) -> Bool {
  is_smooth = layer.level[0] == (0.0, silence) and layer.level.last() == (layer.length(), silence)
  is_smooth
    and is_rising_in_time(layer.level)
    and is_rising_in_time(layer.pitch)
    and (layer.level + layer.pitch).all(point => point.1 > 0.0)
}

fn is_rising_in_time(curve: Curve) -> Bool {
  for i in 1..curve.size {
    if curve[i].0 <= curve[i - 1].0 { return false }
  }

  true
}

test "every sound of every round can be played" {
  (pace, phase) = (each(Pace.all), each(Phase.all))
  for line in lines {
    for cue in cues_for(Round { row: line.row, pace, previous: :along, phase, start: 0 }) {
      expect layers_of(cue.sound, F64(cue.length) / 1000.0).all(is_playable)
    }
  }
}

test "the bells, the knock and the briefest tap of the pipe can be played" {
  for rank in 1..=4 { expect layers_of(:bell(rank), 0.0).all(is_playable) }

  expect layers_of(:knock, 0.0).all(is_playable)
  expect pipe(:mi, 0.0).all(is_playable)
}

test "an echo swells until its cue, and is cut off when the press would have begun" {
  lead = lead_of(:echo(:mi))
  for layer in layers_of(:echo(:mi), 0.5) {
    (time, value) = layer.level[3]
    expect is_playable(layer) and layer.level.all(point => point.1 <= value)
    expect (time - lead).abs() < 0.0001 and (layer.length() - lead - 0.5).abs() < 0.0001
  }
}

test "a bird is heard from the start of its beat, and stops before a rest would begin" {
  (pace, bird) = (each(Pace.all), each(Bird.all))
  seconds = F64(bird.sung * pace.beat) / 1000.0
  for layer in layers_of(:song(bird, :do), seconds) {
    expect layer.level[1].0 <= 0.015 and layer.level[1].1 > 0.01
    expect layer.length() < seconds
  }
}
