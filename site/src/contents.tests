// Choosing a lesson, and which are locked or passed.
import test_tabs { css, role }
import ./narrator { Narrator }
import ./player {
  FakeNarrator, FakeSpeaker, begin, detail, every_line, heading, learn, open_game, play,
  play_presses,
}
import ./speaker { Speaker }

with test_tabs, Speaker = FakeSpeaker {}, Narrator = FakeNarrator {}

test "a line is kept as soon as it is turned, and a reload picks up at the next" {
  tab = begin("Line 1")
  learn(tab, "O-xx")
  expect tab.count(css("nav .passed")) == 0
  play(tab, "xxO-")

  // A fake can't be called while its page unloads, so speaker.tests tries a reload in mid-play.
  tab.press("escape")
  tab.reload()
  expect tab.texts(css("nav .passed")) == ["1"]
  tab.press("space")
  expect heading(tab) == "Line 2"
}

test "the arrow keys choose a lesson, but not in the middle of one" {
  tab = open_game()
  for key in ["right", "right", "left"] { tab.press(key) }

  expect heading(tab) == "Line 2"
  tab.press("space")
  tab.press("right")
  expect heading(tab) == "Play along" and tab.texts(css("[aria-current]")) == ["2"]
}

test "the morning song waits for every line" {
  tab = open_game(passed: every_line[1..])
  expect tab.is_disabled("The morning song, locked")
}

test "a keyboard can find out what a locked lesson is, and can't open it" {
  tab = open_game()
  tab.press_in("Line 5", "tab")
  expect tab.texts(role(:tooltip)) == ["Duet on line 5, locked"]
  tab.press("enter")
  expect tab.texts(css("[aria-current]")) == ["1"]
}

test "Tab shows every tooltip that a mouse can see during a lesson" {
  tab = begin("Line 1")
  tab.focus("Line 1")
  var tips = Set<Text>()
  for _ in 0..tab.count(css("[data-tip]")) {
    for tip in tab.texts(role(:tooltip)) { tips.add(tip) }
    tab.press("tab")
  }

  expect tips.size == tab.count(css("[data-tip]"))
}

test "a duet is locked until its own line has been turned" {
  tab = open_game(passed: ["line-7"])
  expect tab.is_disabled("Duet on line 5, locked") and tab.is_enabled("Duet on line 7")
  tab.click("Line 5")
  tab.press("right")
  expect heading(tab) == "Line 6"
}

test "the arrow keys go round the ends and past what is locked, but not with Ctrl" {
  tab = open_game()
  for (key, title) in [
    ("left", "The quarry"), ("left", "Line 8"), ("ctrl+right", "Line 8"), ("right", "The quarry"),
    ("right", "Line 1"),
  ] {
    tab.press(key)
    expect heading(tab) == title
  }
}

test "the first press opens the first lesson that isn't passed, or else the quarry" {
  (passed, title) = each(
    (every_line[..5].list(), "Duet on line 5"),
    (every_line + ["duet-5", "duet-7", "duet-8", "song", "quarry"], "The quarry"),
  )
  tab = open_game(passed: passed)
  tab.press("space")
  expect heading(tab) == title
}

test "saved progress and settings that are junk leave the game as on a first visit" {
  tab = open_game()
  for key in ["progress", "options"] { tab.store(:local, key, "junk") }

  tab.reload()
  tab.press("space")
  expect heading(tab) == "Line 1" and tab.count(css("nav .passed")) == 0
  tab.press("space")
  play_presses(tab, 4, [(0, 675), (900, 990), (1350, 1440)])
  expect detail(tab) == "Clean. 2 more, and the birds will turn."
}
