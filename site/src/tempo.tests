// The music keeps to one pulse, and no count or warning is cut short.
import test_tabs { wait }
import ./narrator { Narrator }
import ./player { FakeNarrator, FakeSpeaker, begin, cues, learn, play }
import ./speaker { Speaker }

with test_tabs, Speaker = FakeSpeaker {}, Narrator = FakeNarrator {}

test "every footstep, count, note and bell keeps to one pulse" {
  tab = begin("Line 1")
  learn(tab, "O-xx")
  expect cues(sound => sound is :step(_)).size == 8
  expect cues(sound => sound is :bell(_)).map(cue => cue.sound) == [:bell(1), :bell(2), :bell(3)]
  expect cues(_ => true).all(cue => (cue.at - 500) % 450 == 0)
}

test "a page that is held up waits for a later beat, and loses none of its count" {
  tab = begin("Line 1")
  tab.set_frame_rate(1)
  wait(30s)
  claps = cues(sound => sound is :clap(_))
  expect claps.size >= 24 and claps.all(cue => (cue.at - 500) % 450 == 0)
}

test "the longest sound delay costs none of the warning, and keeps the pulse" {
  tab = begin("Line 1", settings: [:delay(500)])
  for _ in 0..3 { play(tab, "O-xx", late: 500) }

  warning = cues(sound => sound is :step(_) | :stamp(_))
  expect warning.size == 12 and warning.all(cue => cue.at > Speaker.now())
  first = cues(sound => sound is :clap(_))[0]
  expect cues(_ => true).all(cue => (cue.at - first.at) % 450 == 0)
}
