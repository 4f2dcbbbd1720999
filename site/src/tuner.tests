// "Measure the delay", as it is used on the page.
import test_tabs { BrowserTab, css, wait }
import ./narrator { Narrator }
import ./player {
  FakeNarrator, FakeSpeaker, bring_into_sight, cues, open_game, open_settings_sideways, swipe,
  wait_to_hear,
}

with test_tabs, Speaker = FakeSpeaker {}, Narrator = FakeNarrator {}

fn begin_measuring() -> BrowserTab {
  tab = open_game()
  tab.click("Open settings")
  tab.type("Sound delay", "50")
  tab.click("Measure the delay")
  tab
}

test "tapping with the claps sets the delay, whatever it was before, as far as it can be set" {
  (late, delay) = each((180, 180), (550, 500), (-150, -100))
  tab = begin_measuring()
  for clap in cues(_ => true) {
    wait_to_hear(clap.at + late)
    tab.press_in(css("#tuner"), "space")
  }

  wait(3s)
  expect tab.is_visible("Set to {delay} ms.") and tab.value("Sound delay") == "{delay}"
}

test "without taps the delay is left alone" {
  tab = begin_measuring()
  wait(11s)
  expect tab.is_visible("Too few steady taps. Try again.") and tab.value("Sound delay") == "50"
}

test "closing the settings stops the claps" {
  tab = begin_measuring()
  hushes = Speaker.hush.calls.size
  tab.click("Done")
  expect Speaker.hush.calls.size == hushes + 1
}

test "the keyboard begins measuring, once" {
  tab = open_game()
  tab.click("Open settings")
  key = each("space", "enter")
  for _ in 0..2 { tab.press_in(css("#tuner"), key) }

  expect tab.is_visible("Listening…") and cues(_ => true).size == 10
}

test "a swipe isn't a tap with the tuner's claps, and a touch is" {
  set_time_limit(120s)
  is_swipe = each(true, false)
  tab = open_settings_sideways()
  tab.tap("Measure the delay")
  for clap in cues(_ => true) {
    bring_into_sight(tab, css("#tuner"))
    wait_to_hear(clap.at + 180)
    if is_swipe { _ = swipe(tab, css("#tuner"), 0.5, 0.0, 60.0) } else { tab.tap(css("#tuner")) }
  }

  wait(3s)
  expect tab.value("Sound delay") == if is_swipe { "0" } else { "180" }
}
