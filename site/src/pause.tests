// What pauses the game, and what becomes of a press. A new pace is in pace.tests.
import test_tabs { css, wait }
import ./narrator { Narrator }
import ./player {
  FakeNarrator, FakeSpeaker, begin, cues, detail, heading, learn, next_line_start, play,
  wait_to_hear,
}
import ./speaker { Speaker }

with test_tabs, Speaker = FakeSpeaker {}, Narrator = FakeNarrator {}

test "Escape pauses in the middle of a hold, and the whole warning is given again" {
  tab = begin("Line 1")
  learn(tab, "O-xx")
  wait_to_hear(next_line_start())
  tab.key_down("space")
  hushes = Speaker.hush.calls.size
  tab.press("escape")
  tab.key_up("space")
  wait(1m)
  expect heading(tab) == "Paused" and Speaker.hush.calls.size == hushes + 1
  tab.press("space")
  expect cues(sound => sound is :step(_)).count(cue => cue.at > Speaker.now()) == 8
  play(tab, "xxO-")
  expect heading(tab) == "That’s it"
}

test "leaving the tab pauses the game, and lets go of the key" {
  tab = begin("Line 1")
  tab.key_down("space")
  expect tab.count(css("#key.down")) == 1
  tab.hide()
  tab.show()
  expect heading(tab) == "Paused" and tab.count(css("#key.down")) == 0
}

test "letting go of a note after a pause doesn't carry on" {
  tab = begin("Line 1")
  tab.hover(css("#key"))
  tab.pointer_down()
  tab.press("escape")
  tab.pointer_up()
  expect heading(tab) == "Paused"
}

test "a key that is held through a pause, or from carrying on, is neither heard nor judged" {
  tab = begin("Line 1")
  tab.key_down("space")
  stops = Speaker.stop_pipe.calls.size
  tab.press("escape")
  expect Speaker.stop_pipe.calls.size == stops + 1
  if each(true, false) { tab.click(css("#key")) } else { tab.key_down("enter") }
  wait_to_hear(next_line_start() + 2250)
  expect Speaker.start_pipe.calls.size == 1 and detail(tab).starts_with("Listen for as long")
}
