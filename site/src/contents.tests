import test_tabs { css, role, wait }
import ./narrator { Narrator }
import ./player {
  FakeNarrator, FakeSpeaker, begin, cues, every_line, heading, learn, open_game, play,
}
import ./rhythms { backward, line_2, line_3, line_4, line_5, line_6, line_7, line_8, rhythm_of }
import ./speaker { Speaker }

with test_tabs, Speaker = FakeSpeaker {}, Narrator = FakeNarrator {}

test "a line is kept as soon as it is turned, and a reload picks up at the next" {
  tab = begin("Line 1")
  learn(tab, "O-xx")
  expect tab.count(css("nav .passed")) == 0
  play(tab, "xxO-")

  // A fake can't be called while its page unloads, so speaker.tests tries a reload in mid-play.
  tab.press("escape")
  tab.reload()
  expect tab.texts(css("nav .passed")) == ["1"]
  tab.press("space")
  expect heading(tab) == "Line 2"
}

test "the arrow keys choose a lesson, but not in the middle of one" {
  tab = open_game()
  for key in ["right", "right", "left"] { tab.press(key) }

  expect heading(tab) == "Line 2"
  tab.press("space")
  tab.press("right")
  expect heading(tab) == "Play along" and tab.texts(css("[aria-current]")) == ["2"]
}

test "each line is passed by its rhythm and then by that rhythm backward" {
  set_time_limit(5m)
  (title, forward, turned) = each(
    ("Line 2", line_2, "xO-xxO-"),
    ("Line 3", line_3, "O-x.xx"),
    ("Line 4", line_4, "O-xxx.xO-"),
    ("Line 5", line_5, "xx.xO-O-"),
    ("Line 6", line_6, ".xxxO-xxO-"),
    ("Line 7", line_7, "O-x.xO-x.x"),
    ("Line 8", line_8, "x.xO-xx.xxO-"),
  )
  tab = begin(title)
  learn(tab, forward)
  play(tab, turned)
  expect heading(tab) == "That’s it" and tab.is_visible("{title}, passed")
}

test "the morning song waits for every line" {
  tab = open_game(passed: every_line[1..])
  expect tab.is_disabled("The morning song, locked")
}

test "the morning song plays each hidden melody in turn, and ends with the whole poem" {
  tab = begin("The morning song", passed: every_line)
  expect heading(tab) == "Day follows night."
  wait(4s)
  expect heading(tab) == "Ahead lies river, not desert." and tab.count(css(".bird")) == 5
  wait(35s)
  expect cues(sound => sound is :flute(_)).size == 3 + 5 + 4 + 6 + 5 + 7 + 6 + 8
  expect tab.texts(css(".poem strong")).last() == "Fly we home, not away, singing, never silent."
  expect tab.is_visible("The morning song, passed")
}

test "the quarry has another line as soon as one is turned" {
  tab = open_game()
  tab.click("The quarry")
  words = tab.texts(css(".word"))
  tab.press("space")
  learn(tab, rhythm_of(words))
  play(tab, backward(rhythm_of(words)))
  wait(15s)
  expect heading(tab) == "You turned it"
  tab.press("space")
  expect heading(tab) == "The quarry" and tab.texts(css(".word")) != words
}

test "a keyboard can find out what a locked lesson is, and can't open it" {
  tab = open_game()
  tab.press_in("Line 5", "tab")
  expect tab.texts(role(:tooltip)) == ["Duet on line 5, locked"]
  tab.press("enter")
  expect tab.texts(css("[aria-current]")) == ["1"]
}

test "Tab shows every tooltip that a mouse can see during a lesson" {
  tab = begin("Line 1")
  tab.focus("Line 1")
  var tips = Set<Text>()
  for _ in 0..tab.count(css("[data-tip]")) {
    for tip in tab.texts(role(:tooltip)) { tips.add(tip) }
    tab.press("tab")
  }

  expect tips.size == tab.count(css("[data-tip]"))
}
