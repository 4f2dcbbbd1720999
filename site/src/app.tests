import test_tabs { css, wait }
import ./player {
  FakeNarrator, FakeSpeaker, begin, cues, detail, heading, latency, learn, next_line_start,
  open_game, play, wait_to_hear,
}
import ./rhythms { line_6 }

with test_tabs, Speaker = FakeSpeaker {}, Narrator = FakeNarrator {}

test "the first line is learned, turned and revealed with the space bar alone" {
  tab = open_game()
  tab.press("space")
  expect heading(tab) == "Line 1"
  tab.press("space")
  play(tab, "O-xx")
  expect detail(tab) == "Clean. 2 more, and the birds will turn."
  play(tab, "O-xx")
  play(tab, "O-xx")
  expect heading(tab) == "The birds turn round"
  expect cues(sound => sound is :song(_, _) | :flute(_)).size == 9
  play(tab, "xxO-")
  expect heading(tab) == "That’s it"
  wait(3s)
  expect heading(tab) == "The hidden melody"
  expect cues(sound => sound is :flute(_)).map(cue => cue.sound)
    == [:flute(:sol), :flute(:la), :flute(:high_do)]
  wait(3s)
  expect detail(tab) == "It said, “Night follows day.” Now it says, “Day follows night.”"
  tab.press("space")
  expect heading(tab) == "Line 2"
}

test "every footstep, count, note and bell keeps to one pulse" {
  tab = begin("Line 1")
  learn(tab, "O-xx")
  expect cues(sound => sound is :step(_)).size == 8
  expect cues(sound => sound is :bell(_)).map(cue => cue.sound) == [:bell(1), :bell(2), :bell(3)]
  expect cues(_ => true).all(cue => (cue.at - 500) % 450 == 0)
}

test "playing with the sound as it is made, and not as it is heard, is early" {
  tab = begin("Line 1")
  play(tab, "O-xx", late: -latency)
  expect detail(tab) == "You were early on the first note, the owl’s."
  expect cues(sound => sound == :knock).size == 1
}

test "two wrong tries turn the birds back, and give nothing away" {
  tab = begin("Line 1")
  learn(tab, "O-xx")
  play(tab, "O-xx")
  expect heading(tab) == "Once more, backward"
  play(tab, "xxx.")
  expect heading(tab) == "The birds turn back"
  expect detail(tab) == "Hold the third note, the owl’s, for longer. Play it their way once more."
  expect cues(sound => sound is :flute(_) | :harp(_)).is_empty()
  expect Speaker.start_pipe.calls[9..].all(call => call.args.pitch == :mi)
  play(tab, "O-xx")
  expect heading(tab) == "The birds turn round"
}

test "listening costs nothing until the birds turn, but then a try that is sat out is a miss" {
  tab = begin("Line 1")
  for rhythm in ["O-xx", "....", "O-xx", "....", "...."] { play(tab, rhythm) }

  expect heading(tab) == "Play along" and tab.name_of(css(".lamps")) == "2 of 3 lamps lit"
  play(tab, "O-xx")
  play(tab, "....")
  expect heading(tab) == "Once more, backward"
  play(tab, "....")
  expect heading(tab) == "The birds turn back" and tab.count(css("nav .passed")) == 0
  expect cues(sound => sound is :knock | :flute(_) | :harp(_)).is_empty()
}

test "a browser with no sound says so" with Speaker = FakeSpeaker { has_sound: false } {
  tab = open_game()
  for _ in 0..2 { tab.press("space") }

  expect heading(tab) == "No sound"
}

test "the longest line and the key fit on a phone" {
  tab = open_game()
  tab.resize(390, 800)
  tab.click("Line 8")
  key = tab.bounding_box(css("#key"))
  expect not tab.overflows_horizontally(css("html")) and key.y + key.height <= 800.0
}

test "a page that is held up waits for a later beat, and loses none of its count" {
  tab = begin("Line 1")
  tab.set_frame_rate(1)
  wait(30s)
  claps = cues(sound => sound is :clap(_))
  expect claps.size >= 24 and claps.all(cue => (cue.at - 500) % 450 == 0)
}

test "a key that has been down since before the verdict can't be held over an opening rest" {
  tab = begin("Line 6")
  learn(tab, line_6)
  wait_to_hear(next_line_start() + 4500)
  tab.key_down("space")
  wait(1s)
  wait_to_hear(next_line_start() + 400)
  tab.key_up("space")
  play(tab, ".xxxO-xxO-")
  expect heading(tab) == "The birds turn back"
}

test "a small phone can still pause after a finger has dragged in the chamber" {
  tab = open_game()
  tab.resize(375, 550)
  tab.tap("Line 1")
  tab.tap(css("#key"))

  // A finger in the chamber is playing a note, so it can't scroll.
  tab.finger_down(css(".prompt"), 20.0, 20.0)
  tab.finger_move(css(".prompt"), 20.0, 200.0)
  tab.finger_up()
  expect tab.bounding_box("Pause").y >= 0.0
}

test "on any screen, the pause and the settings stay in sight during a lesson, clear of the key" {
  set_time_limit(120s)
  (width, height) =
    each((320, 400), (320, 480), (375, 550), (390, 800), (800, 340), (1280, 400), (1280, 800))
  tab = open_game()
  tab.resize(width, height)
  tab.tap("Line 8")
  tab.tap(css("#key"))
  for tool in tab.bounding_boxes(css(".tools button")) {
    expect 0.0 <= tool.y <= F64(height) - tool.height and 0.0 <= tool.x <= F64(width) - tool.width
    expect not tool.overlaps(tab.bounding_box(css("#key")))
  }

  tab.tap("Pause")
  expect heading(tab) == "Paused"
}
