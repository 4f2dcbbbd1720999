import ./course { Phase }
import ./judge { Pace }
import ./passes { spans }
import ./round { Recording }
import ./wall { lines }

// The third line is a chick, a vulture, a chick and an owl, which take six beats of 450 ms.
fn heard(previous: Phase, phase: Phase, is_wanted: fn(Sound) -> Bool) -> List<Cue> {
  round = Round { row: lines[2].row, pace: :steady, previous, phase, start: 0 }
  cues_for(round).filter(cue => is_wanted(cue.sound))
}

test "the birds sing from left to right, and from right to left once they have turned" {
  forward = heard(:along, :along, sound => sound is :song(_, _))
  expect forward.map(cue => (cue.at, cue.pan)) == [(1800, -58), (2250, -35), (3150, 11), (3600, 46)]
  turned = heard(:backward, :answer, sound => sound is :song(_, _))
  expect turned.map(cue => (cue.at, cue.pan)) == [(0, 46), (900, 11), (1800, -35), (2250, -58)]
}

test "footsteps climb as the birds turn, sink as they turn back, and aren't heard otherwise" {
  turning = heard(:along, :backward, sound => sound is :step(_)).map(cue => cue.sound)
  expect turning == List.filled_by(8, height => Sound.step(height))
  expect heard(:backward, :along, sound => sound is :step(_)).map(cue => cue.sound)
    == turning.reversed()
  expect heard(:along, :along, sound => sound is :step(_) | :stamp(_)).is_empty()
}

test "the pulse under a turned line is even" {
  pulse = heard(:backward, :backward, sound => sound == :pulse)
  expect pulse.map(cue => cue.at) == [1800, 2250, 2700, 3150, 3600, 4050]
}

test "the same pulse lets rests be counted when playing along, and in a duet" {
  phase = each(Phase.along, Phase.duet)
  expect heard(phase, phase, sound => sound == :pulse).map(cue => cue.at)
    == [1800, 2250, 2700, 3150, 3600, 4050]
}

test "the birds walk off the way that they faced, and the count comes from the end to start at" {
  turning =
    heard(:along, :backward, sound => sound is :step(_) | :stamp(_)).map(cue => Int(cue.pan))
  back = heard(:backward, :along, sound => sound is :step(_) | :clap(_)).map(cue => Int(cue.pan))
  expect turning == [15, -15, -45, -70, -70, -40, 0, 40, 50, 50, 50, 50]
  expect back == turning.map(pan => -pan)
}

test "a duet's echo crosses from right to left" {
  along = Round { row: lines[2].row, pace: :steady, previous: :along, phase: :along, start: 0 }
  recording = Recording { presses: along.targets(), pace: :steady }
  echo = duet.echo(Round { ..along, phase: :duet, pace: Pace.all[each(0..3)], recording })
  expect echo.sorted_by(cue => cue.at).map(cue => cue.pan) == [46, 11, -35, -58]
}

test "an echo is stretched or squeezed to its round's pace, to the nearest millisecond" {
  presses = spans([(-33, 700), (901, 993), (1352, 1444)])
  (pace, before_the_end) = each(
    (Pace.steady, [(-33, 700), (901, 993), (1352, 1444)].list()),
    (Pace.gentle, [(-40, 840), (1081, 1192), (1622, 1733)].list()),
    (Pace.brisk, [(-26, 560), (721, 794), (1082, 1155)].list()),
  )
  recording = Recording { presses, pace: :steady }
  round = Round { row: lines[0].row, pace, previous: :duet, phase: :duet, start: 0, recording }
  end = round.line_end()
  expect duet.echo(round).map(cue => (end - cue.at - cue.length, end - cue.at)) == before_the_end
}

test "the hidden melody is the line's own notes backward, with its rest" {
  tune = heard(:answer, :melody, sound => sound is :flute(_))
  expect tune.map(cue => cue.sound) == [:flute(:mi), :flute(:re), :flute(:low_la), :flute(:do)]
  expect tune.map(cue => (cue.at, cue.length)) == [(0, 900), (900, 450), (1800, 450), (2250, 900)]
}

test "a duet's chorus has the birds going forward and the flute going backward" {
  expect heard(:duet, :chorus, sound => sound is :song(_, _)).map(cue => cue.at)
    == [0, 450, 1350, 1800]
  expect heard(:duet, :chorus, sound => sound is :flute(_)).map(cue => cue.at)
    == [0, 900, 1800, 2250]
}

test "a piece sounds like a line of its length, but its birds are heard from their usual places" {
  row = lines[2].row
  alone = Round { row: row[2..], pace: :steady, previous: :backward, phase: :along, start: 0 }
  piece = cues_for(Round { ..alone, silent: row[..2] })
  expect piece.map(cue => Cue { ..cue, pan: 0 })
    == cues_for(alone).map(cue => Cue { ..cue, pan: 0 })
  expect piece.filter(cue => cue.sound is :song(_, _)).map(cue => cue.pan) == [11, 46]
}
