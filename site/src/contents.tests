import test_tabs { css }
import ./narrator { Narrator }
import ./player { FakeNarrator, FakeSpeaker, begin_first_line, heading, learn, open_game, play }
import ./speaker { Speaker }

with test_tabs, Speaker = FakeSpeaker {}, Narrator = FakeNarrator {}

test "a line is kept as soon as it is turned, and a reload picks up at the next" {
  tab = begin_first_line()
  learn(tab, "O-xx")
  expect tab.count(css("nav .passed")) == 0
  play(tab, "xxO-")

  // A fake can't be called while its page unloads, so speaker.tests tries a reload in mid-play.
  tab.press("escape")
  tab.reload()
  expect tab.texts(css("nav .passed")) == ["1"]
  tab.press("space")
  expect heading(tab) == "Line 2"
}

test "choosing another line silences this one, and hands back the space bar" {
  tab = begin_first_line()
  play(tab, "O-xx")
  hushes = Speaker.hush.calls.size
  tab.click("Line 3")
  expect Speaker.hush.calls.size == hushes + 1
  expect tab.texts(css(".word")) == ["song", "slowly", "becomes", "stone"]
  tab.press("space")
  expect heading(tab) == "Play along" and tab.count(css(".flame")) == 0
}

test "the arrow keys choose a lesson, but not in the middle of one" {
  tab = open_game()
  for key in ["right", "right", "left"] { tab.press(key) }

  expect heading(tab) == "Line 2"
  tab.press("space")
  tab.press("right")
  expect heading(tab) == "Play along" and tab.texts(css("[aria-current]")) == ["2"]
}

test "each line is passed by its rhythm and then by that rhythm backward" {
  set_time_limit(120s)
  (title, forward, backward) = each(
    ("Line 2", "O-xxO-x", "xO-xxO-"),
    ("Line 3", "xx.xO-", "O-x.xx"),
    ("Line 4", "O-x.xxxO-", "O-xxx.xO-"),
    ("Line 5", "O-O-x.xx", "xx.xO-O-"),
    ("Line 6", "O-xxO-xxx.", ".xxxO-xxO-"),
    ("Line 7", "x.xO-x.xO-", "O-x.xO-x.x"),
    ("Line 8", "O-xx.xxO-x.x", "x.xO-xx.xxO-"),
  )
  tab = open_game()
  tab.set_frame_rate(5)
  tab.click(title)
  tab.press("space")
  learn(tab, forward)
  play(tab, backward)
  expect heading(tab) == "That’s it" and tab.is_visible("{title}, passed")
}
