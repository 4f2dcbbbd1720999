// A fake speaker and narrator, and a player who finds each line's start by listening.
import json
import test_tabs { BrowserTab, css, open_blank_tab, wait }
import ./birds { Pitch }
import ./cue { Cue, Sound }
import ./narrator { Narrator }
import ./progress { Progress }
import ./speaker { Speaker }

// By default the fake's sound takes this long to reach the ear, more than a press is forgiven.
pub const latency = 200

// A test's clock starts at this time, and so do the time stamps of its first page.
const page_opened = 1_803_891_600_000

fn audio_time() -> Int { Clock.now().ms() - page_opened }

// The test's own clock lags during a wait, so the fake also follows the page's time stamps.
pub data FakeSpeaker { has_sound: Bool = true, lag: Int = latency, latest_stamp: Int = 0 }

pub FakeSpeaker is Speaker {
  fn wake(self) -> Bool { @has_sound }
  fn now(self) -> Int { max(audio_time(), @latest_stamp) }

  fn heard_at(edit self, page_time: F64) -> Int {
    @latest_stamp = page_time.to_int_clamped(0, Int.max_value())
    @latest_stamp - @lag
  }

  fn play(self, cue: Cue) {
    if cue.at < max(audio_time(), @latest_stamp) {
      panic("a sound was scheduled too late to be heard")
    }
  }

  fn hush(self) {}
  fn start_pipe(self, _pitch: Pitch) {}
  fn stop_pipe(self) {}
}

pub data FakeNarrator {}

pub FakeNarrator is Narrator {
  fn say(self, _words: Str) {}
}

pub fn being_said() -> Text { Narrator.say.calls.last()?.args.words else "" }

pub fn cues(is_wanted: fn(Sound) -> Bool) -> List<Cue> {
  Speaker.play.calls.map(call => call.args.cue).filter(cue => is_wanted(cue.sound))
}

pub fn wait_to_hear(time: Int) {
  wait(Duration.from_ms(time - Speaker.heard_at(F64(audio_time()))))
}

// The line starts a beat after the last of the latest count.
pub fn next_line_start(beat: Int = 450) -> Int {
  count = cues(sound => sound is :clap(true) | :stamp(true)).last() else panic("there was no count")
  count.at + beat
}

// Every frame has to be run, so fewer make a test quicker. With fewer than this, a pass that lacks
// presses may not have been judged when `play` returns. A test sets its own rate only to try that.
const frame_rate = 10

// Having passed these unlocks every lesson.
pub const every_line: List<Text> = List.filled_by(8, i => "line-{i + 1}")

// A usual phone's width and height, whichever way it is held.
pub const upright = (390, 844)
pub const sideways = (844, 390)

// Opens the game for someone who has passed these lessons. `phone` is a touch screen's size.
pub fn open_game(passed: [Text] = [], phone: (Int, Int)? = none) -> BrowserTab {
  tab = open_blank_tab()
  if phone is some((width, height)) {
    tab.add_touch_screen()
    tab.resize(width, height)
  }

  if not passed.is_empty() {
    tab.store(:local, "progress", json.encode(Progress { passed }))
  }

  tab.visit("/")
  tab.set_frame_rate(frame_rate)
  tab
}

// Opens the game, makes any changes in Settings, and begins the lesson whose button has this label.
pub fn begin(label: Str, passed: [Text] = [], settings: [Change] = []) -> BrowserTab {
  tab = open_game(passed: passed)
  if not settings.is_empty() { change_settings(tab, settings) }
  tab.click(label)
  tab.press("space")
  tab
}

pub type Change = flip(switch: Text) | pace(title: Text) | delay(Int)

// Makes these changes in one visit to Settings, which pauses any lesson.
pub fn change_settings(tab: BrowserTab, changes: [Change]) {
  tab.click("Open settings")
  for change in changes {
    match change {
      :flip(switch) => tab.click(switch)
      :pace(title) => tab.type("Pace", title)
      :delay(delay) => tab.type("Sound delay", "{delay}")
    }
  }

  tab.click("Done")
}

pub fn open_settings_sideways() -> BrowserTab {
  tab = open_game(passed: every_line, phone: sideways)
  tab.tap("Open settings")
  tab
}

// Scrolls the target into the middle of the screen, or as near to it as the settings go.
pub fn bring_into_sight(tab: BrowserTab, target: Str) {
  tab.scroll_by(css("dialog"), 0.0, tab.bounding_box(target).y - 195.0)
}

// Swipes from a point that is `across` of the way along the target, and returns how far it
// scrolled.
pub fn swipe(tab: BrowserTab, target: Str, across: F64, right: F64, down: F64) -> F64 {
  box = tab.bounding_box(target)
  (x, y) = (across * box.width, box.height / 2.0)
  tab.finger_down(target, x, y)
  tab.finger_move(target, x + right, y + down)
  tab.finger_up()
  box.y - tab.bounding_box(target).y
}

// `click` refuses a control that is disabled, and a mouse doesn't.
pub fn click_anyway(tab: BrowserTab, target: Str) {
  tab.hover(target)
  tab.pointer_down()
  tab.pointer_up()
}

// Plays one pass, and waits for its verdict. rhythms.tests says how a rhythm is spelled.
pub fn play(tab: BrowserTab, rhythm: Str, late: Int = 0, beat: Int = 450) {
  start = next_line_start(beat) + late
  for i, sign in rhythm.bytes {
    if sign is '-' | '.' { continue }
    wait_to_hear(start + i * beat)
    tab.key_down("space")
    wait(Duration.from_ms(if sign == 'O' { beat * 3 / 2 } else { 90 }))
    tab.key_up("space")
  }

  wait_to_hear(start - min(late, 0) + (rhythm.size + 1) * beat)
}

pub fn hold_each(tab: BrowserTab, start: Int, presses: [(Int, Int)]) {
  for (from, to) in presses {
    wait_to_hear(start + from)
    tab.key_down("space")
    wait_to_hear(start + to)
    tab.key_up("space")
  }
}

// Plays one pass through a line that is `beats` long, and waits for its verdict.
pub fn play_presses(tab: BrowserTab, beats: Int, presses: [(Int, Int)], beat: Int = 450) {
  start = next_line_start(beat)
  hold_each(tab, start, presses)
  wait_to_hear(start + (beats + 1) * beat)
}

pub fn learn(tab: BrowserTab, rhythm: Str) {
  for _ in 0..3 { play(tab, rhythm) }
}

pub fn sit_out(tab: BrowserTab, rhythm: Str, beat: Int = 450) {
  play(tab, ".".repeat(rhythm.size), beat: beat)
}

// Three clean passes, two misses, one clean pass and two more misses. All but the last are sat out.
pub fn get_stuck(tab: BrowserTab, rhythm: Str, last_try: Str = "") {
  learn(tab, rhythm)
  for _ in 0..2 { sit_out(tab, rhythm) }

  play(tab, rhythm)
  sit_out(tab, rhythm)
  play(tab, last_try.pad_end(rhythm.size, '.'))
}

pub fn heading(tab: BrowserTab) -> Text { tab.texts(css(".prompt h2")).join("") }

pub fn detail(tab: BrowserTab) -> Text { tab.texts(css(".prompt p")).join("") }

pub fn lamps_lit(tab: BrowserTab) -> Int { tab.count(css(".flame")) }

pub fn name_shown(tab: BrowserTab) -> Text { tab.texts(css(".piece")).join("") }
