import ./course { Phase, Standing }
import ./judge { Span, verdict_on }
import ./passes { spans }
import ./round { Round }
import ./wall { lines }

// The third line is a chick, a vulture, a chick and an owl, and a beat is 450 ms.
fn remark_after(phase: Phase, played: [(Int, Int)]) -> Remark? {
  round = Round { row: lines[2].row, pace: :steady, previous: phase, phase, start: 0 }
  presses = spans(played)
  verdict = verdict_on(presses, round.targets(), :steady)
  remark_on(Pass { round, presses, verdict }, Standing { phase, lamps: 1 })
}

fn shown_after(phase: Phase, played: [(Int, Int)]) -> Text? { remark_after(phase, played)?.shown }

test "a slip names its note in the order of playing" {
  expect shown_after(:along, [(0, 80), (650, 700)])
    == "You were late on the second note, the vulture’s."
  expect shown_after(:along, [(-200, -100)])
    == "You were early on the first note, the quail chick’s."
  expect shown_after(:along, [(0, 80), (450, 1200)])
    == "Let go of the second note, the vulture’s, sooner."
  expect shown_after(:backward, [(0, 80)]) == "Hold the first note, the owl’s, for longer."
  expect shown_after(:backward, [(0, 700)]) == "You missed the second note, the quail chick’s."
}

test "a press in a rest is told from any other extra press" {
  expect shown_after(:along, [(0, 80), (450, 500), (900, 950)])
    == "Leave a rest after the vulture’s rasp."
  expect shown_after(:backward, [(0, 700), (900, 950), (1350, 1400)])
    == "The vulture’s rest now comes before its rasp."
  expect shown_after(:along, [(0, 80), (450, 500), (600, 650), (1350, 1400), (1800, 2500)])
    == "That was a press too many."
}

test "a press long before its note is early, unless there are more presses than notes" {
  early = "You were early on the third note, the quail chick’s."
  expect shown_after(:along, [(0, 80), (450, 500), (600, 650)]) == early
  expect shown_after(:along, [(0, 80), (450, 500), (600, 650), (1800, 2500)]) == early
}

test "a clean pass says how many are left, and listening gets no remark" {
  expect shown_after(:along, [(0, 80), (450, 500), (1350, 1400), (1800, 2500)])
    == "Clean. 2 more, and the birds will turn."
  expect shown_after(:along, []) is none
}

test "each kind of slip has its own spoken words" {
  expect remark_after(:along, [(-200, -100)])?.spoken == "First was early."
  expect remark_after(:along, [(200, 280)])?.spoken == "First was late."
  expect remark_after(:along, [(0, 80)])?.spoken == "Missed the second."
  expect remark_after(:along, [(0, 700)])?.spoken == "First too long."
  expect remark_after(:along, [(0, 80), (100, 140)])?.spoken == "Second was early."
  expect remark_after(:along, [(0, 80), (100, 140), (450, 500), (1350, 1400), (1800, 2500)])?.spoken
    == "Too many."
  expect remark_after(:along, [(0, 80), (450, 500), (900, 950)])?.spoken == "Mind the rest."
  expect remark_after(:backward, [(0, 80)])?.spoken == "Hold the first."
  expect remark_after(:backward, [(0, 700), (900, 950), (1350, 1400)])?.spoken == "Rest, then rasp."
}

test "only a backward try that would have been clean forward is told so" {
  forward = [(0, 90), (450, 540), (1350, 1440), (1800, 2500)]
  expect shown_after(:backward, forward) == "That was forward. Begin from the other end."
  expect remark_after(:backward, forward[..3])?.spoken == "Hold the first."
  expect remark_after(:backward, forward[..3] + [(1951, 2500)])?.spoken == "Hold the first."
  for phase in [Phase.along, Phase.duet] { expect remark_after(phase, forward)?.spoken == "" }
}
