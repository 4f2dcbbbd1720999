// Whole lessons, from the first press to the ending.
import test_tabs { css, wait }
import ./player {
  FakeNarrator, FakeSpeaker, begin, cues, detail, every_line, heading, lamps_lit, learn, open_game,
  play,
}
import ./rhythms { backward, line_2, line_3, line_4, line_5, line_6, line_7, line_8, rhythm_of }

with test_tabs, Speaker = FakeSpeaker {}, Narrator = FakeNarrator {}

// README.md gives these steps as its example.
test "the first line is learned, turned and revealed with the space bar alone" {
  tab = open_game()
  tab.press("space")
  expect heading(tab) == "Line 1"
  tab.press("space")
  play(tab, "O-xx")
  expect detail(tab) == "Clean. 2 more, and the birds will turn." and lamps_lit(tab) == 1
  play(tab, "O-xx")
  play(tab, "O-xx")
  expect heading(tab) == "The birds turn round"
  expect cues(sound => sound is :song(_, _) | :flute(_)).size == 9
  play(tab, "xxO-")
  expect heading(tab) == "That’s it"
  wait(3s)
  expect heading(tab) == "The hidden melody"
  expect cues(sound => sound is :flute(_)).map(cue => cue.sound)
    == [:flute(:sol), :flute(:la), :flute(:high_do)]
  wait(3s)
  expect detail(tab) == "It said, “Night follows day.” Now it says, “Day follows night.”"
  tab.press("space")
  expect heading(tab) == "Line 2"
}

test "two wrong tries turn the birds back, and give nothing away" {
  tab = begin("Line 1")
  learn(tab, "O-xx")
  play(tab, "O-xx")
  expect heading(tab) == "Once more, backward"
  play(tab, "xxx.")
  expect heading(tab) == "The birds turn back"
  expect detail(tab) == "Hold the third note, the owl’s, for longer. Play it their way once more."
  expect cues(sound => sound is :flute(_) | :harp(_)).is_empty()
  expect Speaker.start_pipe.calls[9..].all(call => call.args.pitch == :mi)
  play(tab, "O-xx")
  expect heading(tab) == "The birds turn round"
}

test "listening costs nothing until the birds turn, but then a try that is sat out is a miss" {
  tab = begin("Line 1")
  for rhythm in ["O-xx", "....", "O-xx", "....", "...."] { play(tab, rhythm) }

  expect heading(tab) == "Play along" and tab.name_of(css(".lamps")) == "2 of 3 lamps lit"
  play(tab, "O-xx")
  play(tab, "....")
  expect heading(tab) == "Once more, backward"
  play(tab, "....")
  expect heading(tab) == "The birds turn back" and tab.count(css("nav .passed")) == 0
  expect cues(sound => sound is :knock | :flute(_) | :harp(_)).is_empty()
}

test "each line is passed by its rhythm and then by that rhythm backward" {
  set_time_limit(5m)
  (title, forward, turned) = each(
    ("Line 2", line_2, "xO-xxO-"),
    ("Line 3", line_3, "O-x.xx"),
    ("Line 4", line_4, "O-xxx.xO-"),
    ("Line 5", line_5, "xx.xO-O-"),
    ("Line 6", line_6, ".xxxO-xxO-"),
    ("Line 7", line_7, "O-x.xO-x.x"),
    ("Line 8", line_8, "x.xO-xx.xxO-"),
  )
  tab = begin(title)
  learn(tab, forward)
  play(tab, turned)
  expect heading(tab) == "That’s it" and tab.is_visible("{title}, passed")
}

test "the morning song plays each hidden melody in turn, and ends with the whole poem" {
  tab = begin("The morning song", passed: every_line)
  expect heading(tab) == "Day follows night."
  wait(4s)
  expect heading(tab) == "Ahead lies river, not desert." and tab.count(css(".bird")) == 5
  wait(35s)
  expect cues(sound => sound is :flute(_)).size == 3 + 5 + 4 + 6 + 5 + 7 + 6 + 8
  expect tab.texts(css(".poem strong")).last() == "Fly we home, not away, singing, never silent."
  expect tab.is_visible("The morning song, passed")
}

test "the quarry has another line as soon as one is turned" {
  tab = open_game()
  tab.click("The quarry")
  words = tab.texts(css(".word"))
  tab.press("space")
  learn(tab, rhythm_of(words))
  play(tab, backward(rhythm_of(words)))
  wait(15s)
  expect heading(tab) == "You turned it"
  tab.press("space")
  expect heading(tab) == "The quarry" and tab.texts(css(".word")) != words
}

test "a browser with no sound says so" with Speaker = FakeSpeaker { has_sound: false } {
  tab = open_game()
  for _ in 0..2 { tab.press("space") }

  expect heading(tab) == "No sound"
}
