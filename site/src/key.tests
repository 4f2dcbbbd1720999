// When the space bar is the key, and where the focus goes. How presses overlap is in grip.tests.
import test_tabs { BrowserTab, css, role, wait }
import ./narrator { Narrator }
import ./player {
  FakeNarrator, FakeSpeaker, begin, being_said, change_settings, click_anyway, cues, every_line,
  heading, lamps_lit, open_game, play,
}
import ./rhythms { line_3 }
import ./speaker { Speaker }

with test_tabs, Speaker = FakeSpeaker {}, Narrator = FakeNarrator {}

test "a key that repeats while it is held is one press" {
  tab = open_game()
  tab.key_down("space")
  tab.key_repeat("space")
  tab.key_up("space")
  expect heading(tab) == "Line 1"
}

test "between lessons, what a keystroke does depends on where the focus is" {
  locked = role(:button, "The morning song, locked")
  (focus, keystroke, is_press) = each(
    (css("#key"), "enter", true),
    (css("#key"), "ctrl+space", true),
    (locked, "ctrl+space", true),
    (locked, "enter", false),
    ("Hear the owl", "space", false),
  )
  tab = begin("Line 1")
  tab.click("Pause")
  tab.press_in(focus, keystroke)
  expect heading(tab) == if is_press { "Play along" } else { "Paused" }
  expect tab.is_focused(if is_press { css("#key") } else { focus })
}

test "during a lesson, the plain space bar is the key though another button has the focus" {
  tab = begin("Line 1")
  tab.press_in("Line 3", "space")
  expect Speaker.start_pipe.calls.size == 1 and tab.is_focused("Line 3")
  expect heading(tab) == "Play along" and tab.count(css("#key.down")) == 0
  tab.key_down("ctrl")
  tab.key_down("space")
  expect Speaker.start_pipe.calls.size == 1
}

test "whenever the guide asks for the key, the space bar does as it says, wherever the focus was" {
  tab = begin("The morning song", passed: every_line)
  way = each("escape", "leave", "finish", "arrow")
  if way == "arrow" { tab.press("escape") }
  tab.focus(
    each("Line 3, passed", "Open settings", if way == "arrow" { "Hear the owl" } else { "Pause" })
  )
  match way {
    // The first Escape only closes the button's tooltip.
    "escape" => for _ in 0..2 { tab.press("escape") }
    "arrow" => tab.press("right")
    "finish" => wait(1m)
    else => {
      tab.hide()
      tab.show()
    }
  }

  expect being_said().contains("Press the key to")
  tab.press("space")
  expect heading(tab) == match way {
    "arrow" => "Play along"
    "finish" => "The quarry"
    else => "Day follows night."
  }
}

// Every button that is outside the chamber.
fn buttons_around(tab: BrowserTab) -> List<Text> {
  ["nav", ".tools", ".legend"].flat_map(
    group => List.filled_by(
      tab.count(css("{group} button")),
      i => css("{group} button:nth-of-type({i + 1})"),
    )
  )
}

test "whatever is clicked, the guide asks for the key only if the space bar then does as it says" {
  set_time_limit(120s)
  is_paused = each(true, false)
  tab = open_game()
  for button in buttons_around(tab) {
    tab.click("Line 1")
    if is_paused {
      tab.press("space")
      tab.click("Pause")
    }

    click_anyway(tab, button)
    if tab.is_visible("Done") {
      expect not being_said().contains("Press the key")
      tab.click("Done")
    }

    expect being_said().contains("Press the key to")
    tab.press("space")
    expect heading(tab) == "Play along"
  }
}

test "no button that has the focus swallows the space bar and does nothing" {
  set_time_limit(120s)
  tab = open_game()
  for button in buttons_around(tab) {
    tab.click("Line 1")
    tab.press("space")
    tab.click("Pause")
    if tab.attribute(button, "disabled") is not none { continue }
    sounds = cues(_ => true).size
    tab.press_in(button, "space")
    expect heading(tab) != "Paused" or cues(_ => true).size > sounds or tab.is_visible("Done")
    if tab.is_visible("Done") { tab.click("Done") }
  }
}

test "the space bar still works after a click on a bird or on the title" {
  tab = open_game()
  tab.click("Hear the owl")
  tab.press("space")
  expect heading(tab) == "Line 1" and cues(sound => sound is :song(:owl, _)).size == 1
  tab.click(css("h1"))
  tab.press("space")
  expect heading(tab) == "Play along"
}

test "choosing another line silences this one, and hands back the space bar" {
  tab = begin("Line 1")
  play(tab, "O-xx")
  hushes = Speaker.hush.calls.size
  tab.click("Line 3")
  expect Speaker.hush.calls.size == hushes + 1
  expect tab.texts(css(".word")) == ["song", "slowly", "becomes", "stone"]
  tab.press("space")
  expect heading(tab) == "Play along" and lamps_lit(tab) == 0
}

test "the space bar carries on after Escape, though another lesson had the focus" {
  tab = begin("Line 1")
  tab.focus("Line 3")
  play(tab, "O-xx")
  tab.press("escape")
  tab.press("space")
  expect heading(tab) == "Play along" and lamps_lit(tab) == 1
}

test "the space bar carries on after a click on a locked lesson, which shows its name" {
  tab = begin("Line 3")
  play(tab, line_3)
  tab.press("escape")
  click_anyway(tab, "Duet on line 5, locked")
  expect heading(tab) == "Paused" and tab.is_focused("Duet on line 5, locked")
  tab.press("space")
  expect heading(tab) == "Play along" and lamps_lit(tab) == 1
  expect tab.texts(css("[aria-current]")) == ["3"]
}

test "the space bar wakes the birds, though a locked lesson was clicked or tabbed to" {
  tab = open_game()
  if each(true, false) {
    click_anyway(tab, "The morning song, locked")
  } else {
    tab.press_in("The quarry", "shift+tab")
    expect tab.texts(role(:tooltip)) == ["The morning song, locked"]
  }

  tab.press("space")
  expect heading(tab) == "Line 1"
  tab.press("space")
  tab.press("escape")
  expect heading(tab) == "Paused"
}

test "the space bar wakes the birds after a visit to Settings" {
  tab = open_game()
  change_settings(tab, [:flip("One speaker")])
  tab.press("space")
  expect heading(tab) == "Line 1"
}

test "the guide asks for the key once the settings have closed, and not while they have the space bar" {
  tab = begin("Line 1")
  tab.click("Open settings")
  expect heading(tab) == "Paused" and being_said() == ""
  if each(true, false) { tab.click("Done") } else { tab.press("escape") }
  expect being_said().ends_with("Press the key to carry on.")
  tab.press("space")
  expect heading(tab) == "Play along"
}
