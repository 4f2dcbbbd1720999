import ./course { Phase }
import ./judge { Pace }
import ./passes { spans }
import ./round { Recording }
import ./wall { lines }

// The first line is four beats long, and a beat is 450 ms.
fn walk(previous: Phase, phase: Phase) -> List<(F64, F64)> {
  round = Round { row: lines[0].row, pace: :steady, previous, phase, start: 0 }
  [-1, 0, 1, 3, 4, 5, 7, 8]
    .map(beat => walking(round, beat * 450))
    .map(pose => (pose.shift, pose.turn))
}

test "the birds walk off the way that they face, turn, and come back to their places" {
  expect walk(:along, :backward) == [
    (0.0, 0.0), (0.0, 0.0), (-1.0, 0.0), (-3.0, 0.0), (-3.0, 0.5), (-3.0, 1.0), (-1.0, 1.0),
    (0.0, 1.0),
  ]
  expect walk(:backward, :along) == [
    (0.0, 1.0), (0.0, 1.0), (1.0, 1.0), (3.0, 1.0), (3.0, 0.5), (3.0, 0.0), (1.0, 0.0), (0.0, 0.0),
  ]
}

test "no bird sings in a rest, and a turned row sings from the right" {
  round = Round { row: lines[2].row, pace: :steady, previous: :backward, phase: :answer, start: 0 }
  expect [0, 1, 2, 3, 4, 5].map(beat => singer_at(round, beat * 450)) == [3, 3, 2, none, 1, 0]
}

test "a piece's birds sing, are marked and walk where they do in the whole line" {
  row = lines[2].row
  whole = Round { row, pace: :steady, previous: :backward, phase: :along, start: 0 }
  piece = Round { ..whole, row: row[2..], silent: row[..2] }
  expect [0, 1, 2, 3].map(beat => singer_at(piece, beat * 450)) == [2, 3, 3, none]
  expect [0, 900].map(time => place_of(piece, time)) == [3.0, 5.0]
  expect [0, 900].map(time => place_of(Round { ..piece, phase: :backward }, time)) == [6.0, 4.0]
  for beat in 0..=8 {
    expect walking(piece, beat * 450) == walking(whole, beat * 450)
  }
}

test "a recording's marks keep their places and stay good at another pace" {
  // The owl outlasts the first chick by a millisecond, which the brisk pace would round away.
  presses = spans([(0, 453), (900, 1352), (1360, 1440)])
  recording = Recording { presses, pace: :steady }
  round = Round {
    row: lines[0].row,
    pace: :steady,
    previous: :duet,
    phase: :duet,
    start: 0,
    recording,
  }

  ink = lower_row(round, 0).ink
  expect ink.map(mark => mark.is_good) == [true, true, true] and ink[1].left == 2.0
  for pace in Pace.all { expect lower_row(Round { ..round, pace }, 0).ink == ink }
}
