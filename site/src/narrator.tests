// When the guide speaks, and what it says at each stage. Its remarks are in remarks.tests.
import test_tabs { role, wait }
import ./player {
  FakeNarrator, FakeSpeaker, begin, being_said, every_line, learn, next_line_start, open_game, play,
  wait_to_hear,
}
import ./rhythms { line_3, line_5 }
import ./speaker { Speaker }

with test_tabs, Speaker = FakeSpeaker {}, Narrator = FakeNarrator {}

test "each step of a lesson is told aloud, with what the key will do" {
  tab = open_game()
  tab.press("space")
  expect being_said().starts_with("Line 1. After four claps")
  expect being_said().ends_with("Press the key to begin.")
  tab.press("space")
  expect being_said() == ""
  learn(tab, "O-xx")
  expect being_said() == "After four stamps, play it backward."
  expect tab.has_text(role(:status), "After four stamps, play it backward.")
  play(tab, "xxO-")
  wait(6s)
  expect being_said().ends_with("“Day follows night.” Press the key to go on.")
}

test "a slip is named each time, and never over the line" {
  tab = begin("Line 1")
  for _ in 0..2 {
    play(tab, "x.xx")
    expect being_said() == "Hold the first."
    wait_to_hear(next_line_start() - 700)
    expect being_said() == ""
  }
}

test "each turn is told aloud, with the way to play, and a try that is sat out gets a nudge" {
  (title, rhythm, on_turning) = each(
    ("Line 3", line_3, "Backward."),
    ("Duet on line 5", line_5, "One row turns. You play forward."),
  )
  tab = begin(title, passed: ["line-5"])
  learn(tab, rhythm)
  expect being_said() == on_turning
  play(tab, ".".repeat(rhythm.size))
  expect being_said() == "Your turn."
  play(tab, ".".repeat(rhythm.size))
  expect being_said() == "They turn back. Play along."
}

test "a pause is told aloud, with the way to carry on" {
  begin("Line 1").press("escape")
  expect being_said().starts_with("Paused.")
  expect being_said().ends_with("Press the key to carry on.")
}

test "the morning song ends with the whole wall read out turned" {
  _ = begin("The morning song", passed: every_line)
  wait(1m)
  expect being_said()
    == [
      "The wall now says:",
      "Day follows night.",
      "Ahead lies river, not desert.",
      "Stone becomes, slowly, song.",
      "Remember, never forget; wake, never sleep.",
      "Sing we together, not alone.",
      "Flood after drought, as joy after sorrow.",
      "Love outlives grief; spring outsings winter.",
      "Fly we home, not away, singing, never silent.",
      "Press the key to go on.",
    ].join(" ")
}
