import test_tabs { role, wait }
import ./player {
  FakeNarrator, FakeSpeaker, begin, being_said, cues, detail, learn, next_line_start, open_game,
  play, play_presses, wait_to_hear,
}
import ./rhythms { line_3, line_5 }
import ./speaker { Speaker }

with test_tabs, Speaker = FakeSpeaker {}, Narrator = FakeNarrator {}

test "each step of a lesson is told aloud, with what the key will do" {
  tab = open_game()
  tab.press("space")
  expect being_said().starts_with("Line 1. After four claps")
  expect being_said().ends_with("Press the key to begin.")
  tab.press("space")
  expect being_said() == ""
  learn(tab, "O-xx")
  expect being_said() == "After four stamps, play it backward."
  expect tab.has_text(role(:status), "After four stamps, play it backward.")
  play(tab, "xxO-")
  wait(6s)
  expect being_said().ends_with("“Day follows night.” Press the key to go on.")
}

test "a slip is named each time, and never over the line" {
  tab = begin("Line 1")
  for _ in 0..2 {
    play(tab, "x.xx")
    expect being_said() == "Hold the first."
    wait_to_hear(next_line_start() - 700)
    expect being_said() == ""
  }
}

test "each turn is told aloud, with the way to play, and a try that is sat out gets a nudge" {
  (title, rhythm, on_turning) = each(
    ("Line 3", line_3, "Backward."),
    ("Duet on line 5", line_5, "One row turns. You play forward."),
  )
  tab = begin(title, passed: ["line-5"])
  learn(tab, rhythm)
  expect being_said() == on_turning
  play(tab, ".".repeat(rhythm.size))
  expect being_said() == "Your turn."
  play(tab, ".".repeat(rhythm.size))
  expect being_said() == "They turn back. Play along."
}

test "a pause is told aloud, with the way to carry on" {
  begin("Line 1").press("escape")
  expect being_said().starts_with("Paused.")
  expect being_said().ends_with("Press the key to carry on.")
}

test "a spoken slip names the same note as the written one" {
  (note, press, spoken, shown) = each(
    (2, (1800, 1890), "", "Now the birds sing it your way."),
    (2, (1600, 1690), "Third was early.", "You were early on the third note, the vulture’s."),
    (2, (2000, 2090), "Third was late.", "You were late on the third note, the vulture’s."),
    (0, (0, 300), "Hold the first.", "Hold the first note, the owl’s, for longer."),
    (1, (900, 1600), "Second too long.", "Let go of the second note, the quail chick’s, sooner."),
  )
  var presses = [(0, 700), (900, 990), (1800, 1890), (2250, 2340)]
  presses[note] = press
  tab = begin("Line 3")
  learn(tab, line_3)
  play_presses(tab, 6, presses)
  expect being_said() == spoken and detail(tab) == shown
}

test "a try that was played forward is a miss, and is told so even as the birds turn back" {
  tab = begin("Line 3")
  learn(tab, line_3)
  for i, (words, shown) in [
    ("That was forward.", "That was forward. Begin from the other end."),
    (
      "That was forward. They turn back. Play along.",
      "That was forward. Play it their way once more.",
    ),
  ] {
    play_presses(tab, 6, [(0, 90), (450, 540), (1350, 1440), (1800, 2500)])
    expect cues(sound => sound == :knock).size == i + 1 and being_said() == words
    expect detail(tab) == shown
  }
}

test "a duet's last slip is said before its row turns back, and not over the line" {
  tab = begin("Duet on line 5", passed: ["line-5"])
  learn(tab, line_5)
  for _ in 0..2 { play(tab, "O-O-xxxx") }

  expect being_said() == "Mind the rest. They turn back. Play along."
  expect detail(tab) == "Leave a rest after the vulture’s rasp. Play it their way once more."
  wait_to_hear(next_line_start() - 700)
  expect being_said() == ""
}

test "a pass with no more presses than notes is told which was early, and not that it had too many" {
  first = ("You were early on the first note, the owl’s.", "First was early.")
  (presses, (shown, spoken)) = each(
    ([(-450, 250), (450, 540), (900, 990)].list(), first),
    ([(-450, 250)].list(), first),
    (
      [(0, 500), (580, 670), (1030, 1120)].list(),
      ("You were early on the second note, the quail chick’s.", "Second was early."),
    ),
    (
      [(0, 700), (900, 990), (1350, 1440), (1600, 1690)].list(),
      ("That was a press too many.", "Too many."),
    ),
  )
  tab = begin("Line 1")
  play_presses(tab, 4, presses)
  expect detail(tab) == shown and being_said() == spoken
  expect cues(sound => sound == :knock).size == 1
}

test "a backward try that comes in on the last stamp is early" {
  tab = begin("Line 3")
  learn(tab, line_3)
  play_presses(tab, 6, [(-450, 225), (450, 540), (1350, 1440), (1800, 1890)])
  expect detail(tab) == "You were early on the first note, the owl’s."
  expect being_said() == "First was early." and cues(sound => sound == :knock).size == 1
}

test "the vulture's turned rule is given after a first try, and not as the birds turn back" {
  rest_after_rasp = [(0, 675), (900, 990), (1350, 1440), (2250, 2340)]
  tab = begin("Line 3")
  for _ in 0..2 { play(tab, line_3) }

  for news in ["They turn back.", "Last two birds."] {
    play(tab, line_3)
    play_presses(tab, 6, rest_after_rasp)
    expect detail(tab) == "The vulture’s rest now comes before its rasp."
    expect being_said() == "Rest, then rasp."
    play_presses(tab, 6, rest_after_rasp)
    expect detail(tab) == "You played in the vulture’s rest. Play it their way once more."
    expect being_said() == "Mind the rest. {news} Play along."
  }
}
