// The words of each remark, as they are chosen, and as the page shows and says them.
// guide.tests holds them against generated passes, and narrator.tests has when the guide speaks.
import test_tabs { wait }
import ./course { Phase, Standing }
import ./judge { Span, verdict_on }
import ./narrator { Narrator }
import ./passes { spans }
import ./player {
  FakeNarrator, FakeSpeaker, begin, being_said, cues, detail, get_stuck, heading, hold_each, learn,
  next_line_start, play, play_presses, wait_to_hear,
}
import ./rhythms { line_3, line_5 }
import ./round { Round }
import ./speaker { Speaker }
import ./wall { lines }

with test_tabs, Speaker = FakeSpeaker {}, Narrator = FakeNarrator {}

// The third line is a chick, a vulture, a chick and an owl, and a beat is 450 ms.
fn remark_after(phase: Phase, played: [(Int, Int)]) -> Remark? {
  round = Round { row: lines[2].row, pace: :steady, previous: phase, phase, start: 0 }
  presses = spans(played)
  verdict = verdict_on(presses, round.targets(), :steady)
  remark_on(Pass { round, presses, verdict }, Standing { phase, lamps: 1 })
}

fn shown_after(phase: Phase, played: [(Int, Int)]) -> Text? { remark_after(phase, played)?.shown }

test "a slip names its note in the order of playing" {
  expect shown_after(:along, [(0, 80), (650, 700)])
    == "You were late on the second note, the vulture’s."
  expect shown_after(:along, [(-200, -100)])
    == "You were early on the first note, the quail chick’s."
  expect shown_after(:along, [(0, 80), (450, 1200)])
    == "Let go of the second note, the vulture’s, sooner."
  expect shown_after(:backward, [(0, 80)]) == "Hold the first note, the owl’s, for longer."
  expect shown_after(:backward, [(0, 700)]) == "You missed the second note, the quail chick’s."
}

test "a press in a rest is told from any other stray press" {
  expect shown_after(:along, [(0, 80), (450, 500), (900, 950)])
    == "Leave a rest after the vulture’s rasp."
  expect shown_after(:backward, [(0, 700), (900, 950), (1350, 1400)])
    == "The vulture’s rest now comes before its rasp."
  expect shown_after(:along, [(0, 80), (450, 500), (600, 650), (1350, 1400), (1800, 2500)])
    == "That was a press too many."
}

test "a press long before its note is early, unless there are more presses than notes" {
  early = "You were early on the third note, the quail chick’s."
  expect shown_after(:along, [(0, 80), (450, 500), (600, 650)]) == early
  expect shown_after(:along, [(0, 80), (450, 500), (600, 650), (1800, 2500)]) == early
}

test "a clean pass says how many are left, and listening gets no remark" {
  expect shown_after(:along, [(0, 80), (450, 500), (1350, 1400), (1800, 2500)])
    == "Clean. 2 more, and the birds will turn."
  expect shown_after(:along, []) is none
}

test "each kind of slip has its own spoken words" {
  expect remark_after(:along, [(-200, -100)])?.spoken == "First was early."
  expect remark_after(:along, [(200, 280)])?.spoken == "First was late."
  expect remark_after(:along, [(0, 80)])?.spoken == "Missed the second."
  expect remark_after(:along, [(0, 700)])?.spoken == "First too long."
  expect remark_after(:along, [(0, 80), (100, 140)])?.spoken == "Second was early."
  expect remark_after(:along, [(0, 80), (100, 140), (450, 500), (1350, 1400), (1800, 2500)])?.spoken
    == "Too many."
  expect remark_after(:along, [(0, 80), (450, 500), (900, 950)])?.spoken == "Mind the rest."
  expect remark_after(:backward, [(0, 80)])?.spoken == "Hold the first."
  expect remark_after(:backward, [(0, 700), (900, 950), (1350, 1400)])?.spoken == "Rest, then rasp."
}

test "only a backward try that would have been clean forward is told so" {
  forward = [(0, 90), (450, 540), (1350, 1440), (1800, 2500)]
  expect shown_after(:backward, forward) == "That was forward. Begin from the other end."
  expect remark_after(:backward, forward[..3])?.spoken == "Hold the first."
  expect remark_after(:backward, forward[..3] + [(1951, 2500)])?.spoken == "Hold the first."
  for phase in [Phase.along, Phase.duet] { expect remark_after(phase, forward)?.spoken == "" }
}

test "a spoken slip names the same note as the written one" {
  (note, press, spoken, shown) = each(
    (2, (1800, 1890), "", "Now the birds sing it your way."),
    (2, (1600, 1690), "Third was early.", "You were early on the third note, the vulture’s."),
    (2, (2000, 2090), "Third was late.", "You were late on the third note, the vulture’s."),
    (0, (0, 300), "Hold the first.", "Hold the first note, the owl’s, for longer."),
    (1, (900, 1600), "Second too long.", "Let go of the second note, the quail chick’s, sooner."),
  )
  var presses = [(0, 700), (900, 990), (1800, 1890), (2250, 2340)]
  presses[note] = press
  tab = begin("Line 3")
  learn(tab, line_3)
  play_presses(tab, 6, presses)
  expect being_said() == spoken and detail(tab) == shown
}

test "an owl that a tap has outlasted or tied is told to hold" {
  (rasp, owl) = each(((450, 1100), (1950, 2250)), ((450, 1000), (1800, 2350)))
  tab = begin("Line 3")
  hold_each(tab, next_line_start(), [(0, 90), rasp, (1350, 1440), owl])
  wait(1s)
  expect detail(tab) == "Hold the fourth note, the owl’s, for longer."
  expect being_said() == "Hold the fourth."
}

test "a hold has to be longer than a tap backward, and in a duet" {
  (title, presses, owl) = each(
    ("Line 5, passed", [(0, 90), (450, 1050), (1350, 1440), (1800, 2500), (2700, 3200)], "fifth"),
    ("Duet on line 5", [(0, 700), (900, 1400), (1800, 2400), (2700, 2790), (3150, 3240)], "second"),
  )
  tab = begin(title, passed: ["line-5"])
  learn(tab, line_5)
  hold_each(tab, next_line_start(), presses)
  wait(1s)
  expect detail(tab) == "Hold the {owl} note, the owl’s, for longer."
}

test "a pass with no more presses than notes is told which was early, and not that it had too many" {
  first = ("You were early on the first note, the owl’s.", "First was early.")
  (presses, (shown, spoken)) = each(
    ([(-450, 250), (450, 540), (900, 990)].list(), first),
    ([(-450, 250)].list(), first),
    (
      [(0, 500), (580, 670), (1030, 1120)].list(),
      ("You were early on the second note, the quail chick’s.", "Second was early."),
    ),
    (
      [(0, 700), (900, 990), (1350, 1440), (1600, 1690)].list(),
      ("That was a press too many.", "Too many."),
    ),
  )
  tab = begin("Line 1")
  play_presses(tab, 4, presses)
  expect detail(tab) == shown and being_said() == spoken
  expect cues(sound => sound == :knock).size == 1
}

test "a backward try that comes in on the last stamp is early" {
  tab = begin("Line 3")
  learn(tab, line_3)
  play_presses(tab, 6, [(-450, 225), (450, 540), (1350, 1440), (1800, 1890)])
  expect detail(tab) == "You were early on the first note, the owl’s."
  expect being_said() == "First was early." and cues(sound => sound == :knock).size == 1
}

test "a try that was played forward is a miss, and is told so even as the birds turn back" {
  tab = begin("Line 3")
  learn(tab, line_3)
  for i, (words, shown) in [
    ("That was forward.", "That was forward. Begin from the other end."),
    (
      "That was forward. They turn back. Play along.",
      "That was forward. Play it their way once more.",
    ),
  ] {
    play_presses(tab, 6, [(0, 90), (450, 540), (1350, 1440), (1800, 2500)])
    expect cues(sound => sound == :knock).size == i + 1 and being_said() == words
    expect detail(tab) == shown
  }
}

test "the vulture's turned rule is given after a first try, and not as the birds turn back" {
  rest_after_rasp = [(0, 675), (900, 990), (1350, 1440), (2250, 2340)]
  tab = begin("Line 3")
  for _ in 0..2 { play(tab, line_3) }

  for news in ["They turn back.", "Last two birds."] {
    play(tab, line_3)
    play_presses(tab, 6, rest_after_rasp)
    expect detail(tab) == "The vulture’s rest now comes before its rasp."
    expect being_said() == "Rest, then rasp."
    play_presses(tab, 6, rest_after_rasp)
    expect detail(tab) == "You played in the vulture’s rest. Play it their way once more."
    expect being_said() == "Mind the rest. {news} Play along."
  }
}

test "a duet's last slip is said before its row turns back, and not over the line" {
  tab = begin("Duet on line 5", passed: ["line-5"])
  learn(tab, line_5)
  for _ in 0..2 { play(tab, "O-O-xxxx") }

  expect being_said() == "Mind the rest. They turn back. Play along."
  expect detail(tab) == "Leave a rest after the vulture’s rasp. Play it their way once more."
  wait_to_hear(next_line_start() - 700)
  expect being_said() == ""
}

test "a try at a piece is remarked on as if the piece were the line" {
  (presses, words) = each(
    ([(0, 90), (450, 1200)].list(), "That was forward."),
    ([(0, 700), (900, 990), (1350, 1440)].list(), "Too many."),
  )
  tab = begin("Line 3")
  get_stuck(tab, line_3)
  play(tab, "xx.")
  expect being_said() == "Hold the second."
  play(tab, "xO-")
  play_presses(tab, 3, presses)
  expect being_said() == words and heading(tab) == "Once more, backward"
}
