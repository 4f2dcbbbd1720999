import test_tabs { css, wait }
import ./narrator { Narrator }
import ./player {
  FakeNarrator, FakeSpeaker, begin, cues, heading, learn, next_line_start, play, wait_to_hear,
}
import ./rhythms { line_5 }
import ./speaker { Speaker }

with test_tabs, Speaker = FakeSpeaker {}, Narrator = FakeNarrator {}

// When each of the coming round's echoes starts and stops, from the start of its line.
fn coming_echoes() -> List<(Int, Int)> {
  start = next_line_start()
  echoes = cues(sound => sound is :echo(_)).filter(cue => cue.at > Speaker.now())
  echoes.map(cue => (cue.at - start, cue.at + cue.length - start)).sorted()
}

test "the echo is the last clean pass, so what dragged in that now rushes" {
  tab = begin("Duet on line 5", passed: ["line-5"])
  for late in [0, -50, 100] { play(tab, line_5, late: late) }

  // The line is 3600 ms long. Its last tap was down from 3250 to 3340, and its first hold from 100.
  reversed: List<(Int, Int)> = [(260, 350), (710, 800), (1610, 1700), (1925, 2600), (2825, 3500)]
  expect heading(tab) == "One row turns round" and coming_echoes() == reversed
  play(tab, "xx.xO-O-")
  expect heading(tab) == "Once more, against your echo" and coming_echoes() == reversed
}

test "holding the line against the echo passes the duet" {
  tab = begin("Duet on line 5", passed: ["line-5"])
  learn(tab, line_5)
  play(tab, line_5)
  expect heading(tab) == "Both ways at once"
  wait(5s)
  expect heading(tab) == "You met yourself coming back" and tab.is_visible("Duet on line 5, passed")
}

test "only the lower row walks and turns, and the two rows set out from opposite ends" {
  tab = begin("Duet on line 5", passed: ["line-5"])
  learn(tab, line_5)
  wait(2s)
  expect tab.count(css(".upper [transform='translate(100 0) scale(1 1)']")) == 1
  expect tab.count(css(".lower [transform^='translate(100 ']")) == 0
  wait_to_hear(next_line_start() + 300)
  expect tab.count(css(".lower [transform='translate(100 0) scale(-1 1)']")) == 1
  expect tab.count(css(".upper .singing .owl")) == 1
    and tab.count(css(".lower .singing .chick")) == 1
  expect tab.count(css(".lower .ink.good")) == 5
}
