import test_tabs { BrowserTab, css }
import ./narrator { Narrator }
import ./player {
  FakeNarrator, FakeSpeaker, begin_first_line, being_said, cues, detail, heading, learn, open_game,
  play,
}
import ./speaker { Speaker }

with test_tabs, Speaker = FakeSpeaker {}, Narrator = FakeNarrator {}

fn begin_with(switch: Str) -> BrowserTab {
  tab = open_game()
  for target in ["Open settings", switch, "Done"] { tab.click(target) }

  tab.press("space")
  tab.press("space")
  tab
}

test "on one speaker every sound is in the middle, and the turn is still heard" {
  learn(begin_with("One speaker"), "O-xx")
  expect cues(_ => true).all(cue => cue.pan == 0)
  expect cues(sound => sound is :step(_) | :stamp(_)).size == 12
}

test "with ears only, the birds are hidden until the line is turned" {
  tab = begin_with("Ears only")
  learn(tab, "O-xx")
  expect not tab.is_visible(css(".wall svg"))
  play(tab, "xxO-")
  expect tab.is_visible(css(".wall svg"))
}

test "the spoken guide can be turned off" {
  tab = begin_with("Spoken guide")
  tab.click("Pause")
  expect heading(tab) == "Paused" and being_said() == ""
}

test "the settings pause the game, and a new pace starts the lesson afresh" {
  tab = begin_first_line()
  play(tab, "O-xx")
  tab.click("Open settings")
  tab.type("Pace", "Gentle")
  tab.press("escape")
  expect heading(tab) == "Paused"
  tab.press("space")
  play(tab, "O-xx", beat: 540)
  expect detail(tab) == "Clean. 2 more, and the birds will turn."
}

test "a sound delay makes late playing right, and is kept" {
  tab = begin_first_line()
  play(tab, "O-xx", late: 250)
  expect detail(tab) == "You were late on the first note, the owl’s."
  tab.click("Open settings")
  tab.type("Sound delay", "250")
  tab.click("Done")
  tab.press("space")
  play(tab, "O-xx", late: 250)
  expect detail(tab) == "Clean. 2 more, and the birds will turn."
  tab.press("escape")
  tab.reload()
  tab.click("Open settings")
  expect tab.is_visible("Sound delay: 250 ms")
}
