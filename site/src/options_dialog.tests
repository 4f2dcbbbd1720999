// The switches and the slider in Settings, what they save, and swiping over them.
import json
import test_tabs { BrowserTab, css, open_blank_tab, wait }
import ./narrator { Narrator }
import ./options { Options }
import ./player {
  Change, FakeNarrator, FakeSpeaker, begin, being_said, bring_into_sight, change_settings, cues,
  detail, every_line, heading, lamps_lit, learn, open_game, open_settings_sideways, play, swipe,
}
import ./rhythms { line_3, line_5 }
import ./speaker { Speaker }

with test_tabs, Speaker = FakeSpeaker {}, Narrator = FakeNarrator {}

test "on one speaker every sound is in the middle, and the turn is still heard" {
  learn(begin("Line 1", settings: [:flip("One speaker")]), "O-xx")
  expect cues(_ => true).all(cue => cue.pan == 0)
  expect cues(sound => sound is :step(_) | :stamp(_)).size == 12
}

test "with ears only, the birds are hidden until the line is turned" {
  tab = begin("Line 1", settings: [:flip("Ears only")])
  learn(tab, "O-xx")
  expect not tab.is_visible(css(".wall svg"))
  play(tab, "xxO-")
  expect tab.is_visible(css(".wall svg"))
}

test "with ears only, a duet's birds are hidden until it is passed, and so are the next line's" {
  tab = begin("Duet on line 5", passed: ["line-5"], settings: [:flip("Ears only")])
  learn(tab, line_5)
  expect heading(tab) == "One row turns round" and not tab.is_visible(css(".bird"))
  play(tab, line_5)
  expect heading(tab) == "Both ways at once" and tab.is_visible(css(".bird"))
  wait(5s)
  expect detail(tab)
    == "You played, “Alone, not together, we sing.” Your echo answered, “Sing we together, not alone.”"
  tab.press("space")
  expect heading(tab) == "Line 6" and not tab.is_visible(css(".bird"))
}

test "the spoken guide can be turned off" {
  tab = begin("Line 1", settings: [:flip("Spoken guide")])
  tab.click("Pause")
  expect heading(tab) == "Paused" and being_said() == ""
}

test "a switch keeps the lamp, unless it leaves help in pieces changed" {
  switches = each(
    ["One speaker"].list(),
    ["Ears only"].list(),
    ["Spoken guide"].list(),
    ["Help in pieces", "Help in pieces"].list(),
  )
  tab = begin("Line 3")
  play(tab, line_3)
  change_settings(tab, switches.map(switch => Change.flip(switch)))
  earlier = cues(_ => true).size
  tab.press("space")
  expect heading(tab) == "Play along" and lamps_lit(tab) == 1
  expect cues(_ => true)[earlier..].all(cue => cue.pan == 0) == switches.has("One speaker")
  expect tab.is_visible(css(".bird")) != switches.has("Ears only")
}

test "help in pieces starts on, and stays off after a reload" {
  tab = open_game()
  tab.click("Open settings")
  expect tab.is_checked("Help in pieces")
  tab.click("Help in pieces")
  tab.reload()
  tab.click("Open settings")
  expect not tab.is_checked("Help in pieces")
}

test "settings that were saved before there were pieces are kept, with that help on" {
  tab = open_blank_tab()
  tab.store(
    :local,
    "options",
    `{"pace":"brisk","is_spoken":true,"has_one_speaker":true,"is_wall_hidden":false,"delay":0}`,
  )
  tab.visit("/")
  tab.click("Open settings")
  expect tab.value("Pace") == "brisk" and tab.is_checked("One speaker")
  expect tab.is_checked("Help in pieces")
}

test "turning help in pieces back on starts the lesson afresh, and a mere pause doesn't" {
  tab = begin("Line 1", settings: [:flip("Help in pieces")])
  play(tab, "O-xx")
  tab.press("escape")
  tab.press("space")
  expect lamps_lit(tab) == 1
  change_settings(tab, [:flip("Help in pieces")])
  tab.press("space")
  expect heading(tab) == "Play along" and lamps_lit(tab) == 0
}

test "with help in pieces off, the morning song carries on from the verse where it was paused" {
  tab = begin("The morning song", passed: every_line, settings: [:flip("Help in pieces")])
  wait(4s)
  tab.press("escape")
  tab.press("space")
  expect heading(tab) == "Ahead lies river, not desert."
}

test "a swipe from the delay's slider scrolls the settings, and leaves the delay alone" {
  set_time_limit(120s)
  tab = open_settings_sideways()
  tab.scroll_by(css("dialog"), 0.0, tab.bounding_box("Sound delay").y - 320.0)

  // At just 45 degrees, Chromium both scrolls and slides.
  expect swipe(tab, "Sound delay", 0.5, each(0.0, 130.0), -130.0) > 50.0
  expect tab.value("Sound delay") == "0" and tab.is_visible("Sound delay: 0 ms")
  tab.reload()
  tab.tap("Open settings")
  expect tab.value("Sound delay") == "0"
  tab.tap("Done")
  tab.tap("Line 1, passed")
  tab.tap(css("#key"))
  play(tab, "O-xx")
  expect detail(tab) == "Clean. 2 more, and the birds will turn."
}

fn saved_delay(tab: BrowserTab) -> Int? {
  json.decode<Options>(try tab.stored(:local, "options")).delay
}

test "the delay is set on purpose by a tap, a drag, the keyboard or the mouse, even after a swipe" {
  set_time_limit(120s)
  tab = open_settings_sideways()
  slider = "Sound delay"
  for (step, delay) in [
    ("tap", 200), ("key", 210), ("left", -100), ("right", 500), ("click", 200),
  ] {
    bring_into_sight(tab, slider)
    _ = swipe(tab, slider, 0.9, 0.0, 40.0)
    match step {
      "tap" => tab.tap(slider)
      "key" => tab.press_in(slider, "right")
      "click" => tab.click(slider)
      else => _ = swipe(tab, slider, 0.5, if step == "left" { -300.0 } else { 300.0 }, 10.0)
    }

    expect saved_delay(tab) == delay and tab.value(slider) == "{delay}"
    expect tab.is_visible("Sound delay: {delay} ms")
  }
}

test "a swipe up or down scrolls the settings and does nothing else, wherever it begins" {
  set_time_limit(120s)
  (across, right) = each((0.17, 0.0), (0.8, -15.0))
  tab = open_settings_sideways()
  before = (tab.screen(), tab.stored(:local, "options"))
  rows = List.filled_by(tab.count(css("dialog .stack > *")), i => ".stack > :nth-child({i + 1})")
  controls = rows.map(row => "{row} :is(input, select, button)")
  for target in (rows + controls).map(part => css("dialog {part}")) {
    if tab.count(target) == 0 { continue }
    var scrolled = 0.0
    for down in [-35.0, 35.0] {
      bring_into_sight(tab, target)
      scrolled += swipe(tab, target, across, right, down).abs()
      expect (tab.screen(), tab.stored(:local, "options")) == before
    }

    expect scrolled > 0.0 and cues(_ => true).is_empty()
  }
}
