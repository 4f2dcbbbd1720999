import json
import test_tabs { BrowserTab, css, open_blank_tab, wait }
import ./narrator { Narrator }
import ./options { Options }
import ./player {
  FakeNarrator, FakeSpeaker, begin, being_said, change_settings, cues, detail, every_line, heading,
  hold_each, lamps_lit, learn, next_line_start, open_game, play, sideways, wait_to_hear,
}
import ./speaker { Speaker }

with test_tabs, Speaker = FakeSpeaker {}, Narrator = FakeNarrator {}

test "on one speaker every sound is in the middle, and the turn is still heard" {
  learn(begin("Line 1", settings: [:flip("One speaker")]), "O-xx")
  expect cues(_ => true).all(cue => cue.pan == 0)
  expect cues(sound => sound is :step(_) | :stamp(_)).size == 12
}

test "with ears only, the birds are hidden until the line is turned" {
  tab = begin("Line 1", settings: [:flip("Ears only")])
  learn(tab, "O-xx")
  expect not tab.is_visible(css(".wall svg"))
  play(tab, "xxO-")
  expect tab.is_visible(css(".wall svg"))
}

test "the spoken guide can be turned off" {
  tab = begin("Line 1", settings: [:flip("Spoken guide")])
  tab.click("Pause")
  expect heading(tab) == "Paused" and being_said() == ""
}

test "the settings pause the game, and a new pace keeps the lamp" {
  tab = begin("Line 1")
  play(tab, "O-xx")
  tab.click("Open settings")
  expect tab.is_visible("Changing the pace keeps your place.")
  tab.type("Pace", "Gentle")
  tab.press("escape")
  expect heading(tab) == "Paused"
  tab.press("space")
  play(tab, "O-xx", beat: 540)
  expect detail(tab) == "Clean. 1 more, and the birds will turn."
}

test "a sound delay makes late playing right, and is kept" {
  tab = begin("Line 1")
  play(tab, "O-xx", late: 250)
  expect detail(tab) == "You were late on the first note, the owl’s."
  change_settings(tab, [:delay(250)])
  tab.press("space")
  play(tab, "O-xx", late: 250)
  expect detail(tab) == "Clean. 2 more, and the birds will turn."
  tab.press("escape")
  tab.reload()
  tab.click("Open settings")
  expect tab.is_visible("Sound delay: 250 ms")
}

test "the sound delay moves a release as far as it moves a press" {
  delay = each(-100, 500)
  tab = begin("Line 1", settings: [:delay(delay)])

  // The owl has to be held until 450, and the last chick let go before 2025.
  for (owl_ends, chick_ends, remark) in [
    (440, 1400, "Hold the first note, the owl’s, for longer."),
    (460, 1400, "Clean. 2 more, and the birds will turn."),
    (700, 2010, "Clean. 1 more, and the birds will turn."),
    (460, 2040, "Let go of the third note, the quail chick’s, sooner."),
  ] {
    start = next_line_start() + delay
    hold_each(tab, start, [(0, owl_ends), (900, 980), (1350, chick_ends)])
    wait_to_hear(start + 2250)
    expect detail(tab) == remark
  }
}

test "a pass is judged half a beat after its end has been heard, whatever the sound delay" {
  delay = each(-100, 0, 500)
  tab = begin("Line 1", settings: [:delay(delay)])
  tab.set_frame_rate(50)
  start = next_line_start() + delay
  hold_each(tab, start, [(0, 700), (900, 980), (1350, 1430)])
  wait_to_hear(start + 2020)
  expect cues(sound => sound is :bell(_) | :knock).is_empty()
  wait_to_hear(start + 2060)
  expect cues(sound => sound is :bell(_) | :knock).map(cue => cue.sound) == [:bell(1)]
}

test "a tap late in a closing rest is noticed, whatever the sound delay" {
  // The guide takes a tap in the rest's last third as meant for the beat after the line.
  (tap, remark) =
    each((4300, "Leave a rest after the vulture’s rasp."), (4480, "That was a press too many."))
  delay = each(0, 500)
  tab = begin("Line 6", settings: [:delay(delay)])
  start = next_line_start() + delay
  hold_each(tab, start, [(0, 700), (900, 980), (1350, 1430), (1800, 2500), (2700, 2780)])
  hold_each(tab, start, [(3150, 3230), (3600, 3680), (tap, tap + 80)])
  wait_to_hear(start + 4950)
  expect detail(tab) == remark
}

test "the longest sound delay costs none of the warning, and keeps the pulse" {
  tab = begin("Line 1", settings: [:delay(500)])
  for _ in 0..3 { play(tab, "O-xx", late: 500) }

  warning = cues(sound => sound is :step(_) | :stamp(_))
  expect warning.size == 12 and warning.all(cue => cue.at > Speaker.now())
  first = cues(sound => sound is :clap(_))[0]
  expect cues(_ => true).all(cue => (cue.at - first.at) % 450 == 0)
}

test "help in pieces starts on, and stays off after a reload" {
  tab = open_game()
  tab.click("Open settings")
  expect tab.is_checked("Help in pieces")
  tab.click("Help in pieces")
  tab.reload()
  tab.click("Open settings")
  expect not tab.is_checked("Help in pieces")
}

test "settings that were saved before there were pieces are kept, with that help on" {
  tab = open_blank_tab()
  tab.store(
    :local,
    "options",
    `{"pace":"brisk","is_spoken":true,"has_one_speaker":true,"is_wall_hidden":false,"delay":0}`,
  )
  tab.visit("/")
  tab.click("Open settings")
  expect tab.value("Pace") == "brisk" and tab.is_checked("One speaker")
  expect tab.is_checked("Help in pieces")
}

test "turning help in pieces back on starts the lesson afresh, and a mere pause doesn't" {
  tab = begin("Line 1", settings: [:flip("Help in pieces")])
  play(tab, "O-xx")
  tab.press("escape")
  tab.press("space")
  expect lamps_lit(tab) == 1
  change_settings(tab, [:flip("Help in pieces")])
  tab.press("space")
  expect heading(tab) == "Play along" and lamps_lit(tab) == 0
}

test "with help in pieces off, the morning song carries on from the verse where it was paused" {
  tab = begin("The morning song", passed: every_line, settings: [:flip("Help in pieces")])
  wait(4s)
  tab.press("escape")
  tab.press("space")
  expect heading(tab) == "Ahead lies river, not desert."
}

fn open_settings_sideways() -> BrowserTab {
  tab = open_game(passed: every_line, phone: sideways)
  tab.tap("Open settings")
  tab
}

// Scrolls the target into the middle of the screen, or as near to it as the settings go.
fn bring_into_sight(tab: BrowserTab, target: Str) {
  tab.scroll_by(css("dialog"), 0.0, tab.bounding_box(target).y - 195.0)
}

// Swipes from a point that is `across` of the way along the target, and returns how far it
// scrolled.
fn swipe(tab: BrowserTab, target: Str, across: F64, right: F64, down: F64) -> F64 {
  box = tab.bounding_box(target)
  (x, y) = (across * box.width, box.height / 2.0)
  tab.finger_down(target, x, y)
  tab.finger_move(target, x + right, y + down)
  tab.finger_up()
  box.y - tab.bounding_box(target).y
}

test "a swipe from the delay's slider scrolls the settings, and leaves the delay alone" {
  set_time_limit(120s)
  tab = open_settings_sideways()
  tab.scroll_by(css("dialog"), 0.0, tab.bounding_box("Sound delay").y - 320.0)

  // At just 45 degrees, Chromium both scrolls and slides.
  expect swipe(tab, "Sound delay", 0.5, each(0.0, 130.0), -130.0) > 50.0
  expect tab.value("Sound delay") == "0" and tab.is_visible("Sound delay: 0 ms")
  tab.reload()
  tab.tap("Open settings")
  expect tab.value("Sound delay") == "0"
  tab.tap("Done")
  tab.tap("Line 1, passed")
  tab.tap(css("#key"))
  play(tab, "O-xx")
  expect detail(tab) == "Clean. 2 more, and the birds will turn."
}

fn saved_delay(tab: BrowserTab) -> Int? {
  json.decode<Options>(try tab.stored(:local, "options")).delay
}

test "the delay is set on purpose by a tap, a drag, the keyboard or the mouse, even after a swipe" {
  set_time_limit(120s)
  tab = open_settings_sideways()
  slider = "Sound delay"
  for (step, delay) in [
    ("tap", 200), ("key", 210), ("left", -100), ("right", 500), ("click", 200),
  ] {
    bring_into_sight(tab, slider)
    _ = swipe(tab, slider, 0.9, 0.0, 40.0)
    match step {
      "tap" => tab.tap(slider)
      "key" => tab.press_in(slider, "right")
      "click" => tab.click(slider)
      else => _ = swipe(tab, slider, 0.5, if step == "left" { -300.0 } else { 300.0 }, 10.0)
    }

    expect saved_delay(tab) == delay and tab.value(slider) == "{delay}"
    expect tab.is_visible("Sound delay: {delay} ms")
  }
}

test "a swipe up or down scrolls the settings and does nothing else, wherever it begins" {
  set_time_limit(120s)
  (across, right) = each((0.17, 0.0), (0.8, -15.0))
  tab = open_settings_sideways()
  before = (tab.screen(), tab.stored(:local, "options"))
  rows = List.filled_by(tab.count(css("dialog .stack > *")), i => ".stack > :nth-child({i + 1})")
  controls = rows.map(row => "{row} :is(input, select, button)")
  for target in (rows + controls).map(part => css("dialog {part}")) {
    if tab.count(target) == 0 { continue }
    var scrolled = 0.0
    for down in [-35.0, 35.0] {
      bring_into_sight(tab, target)
      scrolled += swipe(tab, target, across, right, down).abs()
      expect (tab.screen(), tab.stored(:local, "options")) == before
    }

    expect scrolled > 0.0 and cues(_ => true).is_empty()
  }
}

test "a swipe isn't a tap with the tuner's claps, and a touch is" {
  set_time_limit(120s)
  is_swipe = each(true, false)
  tab = open_settings_sideways()
  tab.tap("Measure the delay")
  for clap in cues(_ => true) {
    bring_into_sight(tab, css("#tuner"))
    wait_to_hear(clap.at + 180)
    if is_swipe { _ = swipe(tab, css("#tuner"), 0.5, 0.0, 60.0) } else { tab.tap(css("#tuner")) }
  }

  wait(3s)
  expect tab.value("Sound delay") == if is_swipe { "0" } else { "180" }
}
