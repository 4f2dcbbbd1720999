// Presses are timed by the sound that is heard, and the sound delay moves that.
import test_tabs
import ./narrator { Narrator }
import ./player {
  FakeNarrator, FakeSpeaker, begin, change_settings, cues, detail, hold_each, latency,
  next_line_start, play, wait_to_hear,
}
import ./speaker { Speaker }

with test_tabs, Speaker = FakeSpeaker {}, Narrator = FakeNarrator {}

test "playing with the sound as it is made, and not as it is heard, is early" {
  tab = begin("Line 1")
  play(tab, "O-xx", late: -latency)
  expect detail(tab) == "You were early on the first note, the owl’s."
  expect cues(sound => sound == :knock).size == 1
}

test "a sound delay makes late playing right, and is kept" {
  tab = begin("Line 1")
  play(tab, "O-xx", late: 250)
  expect detail(tab) == "You were late on the first note, the owl’s."
  change_settings(tab, [:delay(250)])
  tab.press("space")
  play(tab, "O-xx", late: 250)
  expect detail(tab) == "Clean. 2 more, and the birds will turn."
  tab.press("escape")
  tab.reload()
  tab.click("Open settings")
  expect tab.is_visible("Sound delay: 250 ms")
}

test "the sound delay moves a release as far as it moves a press" {
  delay = each(-100, 500)
  tab = begin("Line 1", settings: [:delay(delay)])

  // The owl has to be held until 450, and the last chick let go before 2025.
  for (owl_ends, chick_ends, remark) in [
    (440, 1400, "Hold the first note, the owl’s, for longer."),
    (460, 1400, "Clean. 2 more, and the birds will turn."),
    (700, 2010, "Clean. 1 more, and the birds will turn."),
    (460, 2040, "Let go of the third note, the quail chick’s, sooner."),
  ] {
    start = next_line_start() + delay
    hold_each(tab, start, [(0, owl_ends), (900, 980), (1350, chick_ends)])
    wait_to_hear(start + 2250)
    expect detail(tab) == remark
  }
}

test "a tap late in a closing rest is noticed, whatever the sound delay" {
  // The guide takes a tap in the rest's last third as meant for the beat after the line.
  (tap, remark) =
    each((4300, "Leave a rest after the vulture’s rasp."), (4480, "That was a press too many."))
  delay = each(0, 500)
  tab = begin("Line 6", settings: [:delay(delay)])
  start = next_line_start() + delay
  hold_each(tab, start, [(0, 700), (900, 980), (1350, 1430), (1800, 2500), (2700, 2780)])
  hold_each(tab, start, [(3150, 3230), (3600, 3680), (tap, tap + 80)])
  wait_to_hear(start + 4950)
  expect detail(tab) == remark
}
