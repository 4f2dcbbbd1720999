// How the page keeps the player's place when the pace is changed in the middle of a lesson.
import test_tabs { BrowserTab, css, wait }
import ./cue { Sound }
import ./narrator { Narrator }
import ./player {
  FakeNarrator, FakeSpeaker, begin, being_said, change_settings, cues, detail, every_line,
  get_stuck, heading, hold_each, lamps_lit, learn, name_shown, next_line_start, play, play_presses,
  sit_out, wait_to_hear,
}
import ./rhythms { line_3, line_5, line_8 }
import ./speaker { Speaker }
import ./wall { lines }

with test_tabs, Speaker = FakeSpeaker {}, Narrator = FakeNarrator {}

const gentle = 540
const brisk = 360

// Picks a pace and carries on. Returns how many cues had been sent by then, for `times_since`.
fn choose(tab: BrowserTab, pace: Str) -> Int {
  change_settings(tab, [:pace(pace)])
  mark = Speaker.play.calls.size
  tab.press("space")
  mark
}

// When each sound of a kind that was sent after `mark` is heard, counting from `start`.
fn times_since(mark: Int, start: Int, is_wanted: fn(Sound) -> Bool) -> List<Int> {
  cues(_ => true)[mark..].filter(cue => is_wanted(cue.sound)).map(cue => cue.at - start)
}

// The times of the last `count` beats before a line.
fn lead_in(count: Int, beat: Int) -> List<Int> { List.filled_by(count, i => (i - count) * beat) }

fn verdicts() -> List<Sound> {
  cues(sound => sound is :bell(_) | :knock).map(cue => cue.sound)
}

test "a new pace keeps the lamps, and the interrupted pass begins again unjudged" {
  tab = begin("Line 3")
  for _ in 0..2 { play(tab, line_3) }

  hold_each(tab, next_line_start(), [(0, 90), (450, 540)])
  mark = choose(tab, "Gentle")
  start = next_line_start(gentle)
  expect verdicts() == [:bell(1), :bell(2)] and lamps_lit(tab) == 2
  expect times_since(mark, start, sound => sound is :step(_) | :clap(_)) == lead_in(4, gentle)
  expect times_since(mark, start, sound => sound is :song(_, _)) == [0, 540, 1620, 2160]
  play_presses(tab, 6, [(170, 260), (540, 630), (1620, 1710), (2160, 3000)], beat: gentle)
  expect verdicts() == [:bell(1), :bell(2), :bell(3)] and heading(tab) == "The birds turn round"
}

test "a first backward try gets its whole warning at the new pace, and is judged at that" {
  tab = begin("Line 3")
  learn(tab, line_3)
  wait_to_hear(next_line_start() + 600)
  mark = choose(tab, "Gentle")
  start = next_line_start(gentle)
  expect times_since(mark, start, sound => sound is :step(_)) == lead_in(12, gentle)[..8]
  expect times_since(mark, start, sound => sound is :stamp(_)) == lead_in(4, gentle)
  expect tab.is_visible("Rest, then tap")
  play_presses(tab, 6, [(0, 700), (900, 990), (1800, 1890), (2250, 2340)], beat: gentle)
  play_presses(tab, 6, [(0, 800), (1080, 1170), (2160, 2250), (2700, 2790)], beat: gentle)
  expect verdicts()[3..] == [:knock, :bell(4)]
  wait(12s)
  answer = times_since(mark, 0, sound => sound is :song(_, _))[0]
  expect times_since(mark, answer, sound => sound is :song(_, _)) == [0, 1080, 2160, 2700]
  expect times_since(mark, answer + 8 * gentle, sound => sound is :flute(_))
    == [0, 1080, 2160, 2700]
}

test "a second backward try is still the second at a new pace, and has only its count" {
  tab = begin("Line 3")
  learn(tab, line_3)
  sit_out(tab, line_3)
  wait_to_hear(next_line_start() + 600)
  mark = choose(tab, "Brisk")
  start = next_line_start(brisk)
  expect times_since(mark, start, sound => sound is :stamp(_)) == lead_in(4, brisk)
  expect times_since(mark, start, sound => sound is :step(_)).is_empty()
  play_presses(tab, 6, [(0, 560), (720, 810), (1570, 1660), (1800, 1890)], beat: brisk)
  expect verdicts()[3..] == [:knock]
  expect being_said() == "Third was late. They turn back. Play along."
  expect times_since(mark, next_line_start(brisk), sound => sound is :step(_))
    == lead_in(12, brisk)[..8]
}

test "a new pace keeps the piece, and the pieces go on from there" {
  tab = begin("Line 8")
  get_stuck(tab, line_8)
  for rhythm in ["O-x.x", "x.xO-"] { play(tab, rhythm) }

  wait(2s)
  mark = choose(tab, "Gentle")
  start = next_line_start(gentle)
  expect name_shown(tab) == "Last five birds"
  expect tab.count(css(".bird.dimmed")) == 3 and lamps_lit(tab) == 2
  expect times_since(mark, start, sound => sound is :step(_)) == lead_in(12, gentle)[..8]
  expect times_since(mark, start, sound => sound is :clap(_)) == lead_in(4, gentle)
  expect times_since(mark, start, sound => sound is :song(_, _)) == [0, 540, 1080, 2160, 3240]
  play(tab, "xxO-x.x", beat: gentle)
  expect heading(tab) == "The birds turn round"
  backward = [(0, 90), (1080, 1170), (1620, 2420), (2700, 2790), (3240, 3330)]
  play_presses(tab, 7, backward, beat: gentle)
  expect being_said() == "Good. Last seven birds. Play along."
}

test "two changes in one pass keep how often the birds have turned back" {
  tab = begin("Line 8")
  learn(tab, line_8)
  for _ in 0..2 { sit_out(tab, line_8) }

  _ = choose(tab, "Brisk")
  wait_to_hear(next_line_start(brisk) + 600)
  _ = choose(tab, "Gentle")
  play(tab, line_8, beat: gentle)
  for _ in 0..2 { sit_out(tab, line_8, beat: gentle) }

  expect being_said() == "Last three birds. Play along."
}

test "a new pace and a change to help in pieces together start the lesson afresh" {
  tab = begin("Line 8")
  get_stuck(tab, line_8)
  expect name_shown(tab) == "Last three birds"
  change_settings(tab, [:pace("Gentle"), :flip("Help in pieces")])
  mark = Speaker.play.calls.size
  tab.press("space")
  expect times_since(mark, next_line_start(gentle), sound => sound is :song(_, _))
    == [0, 1080, 1620, 2700, 3240, 3780, 4860, 5940]
  expect lamps_lit(tab) == 0 and tab.count(css(".dimmed, .piece")) == 0
}

test "the birds' answer or the melody begins again at a new pace, and the lesson still ends" {
  (stage, since_the_try, songs) =
    each(("That’s it", 1s, [0, 360, 720].list()), ("The hidden melody", 4s, List<Int>()))
  tab = begin("Line 1")
  learn(tab, "O-xx")
  play(tab, "xxO-")
  wait(since_the_try)
  expect heading(tab) == stage
  mark = choose(tab, "Brisk")
  start = times_since(mark, 0, _ => true)[0]
  expect heading(tab) == stage
  wait(6s)
  expect times_since(mark, start, sound => sound is :song(_, _)) == songs
  melody = if songs.is_empty() { start } else { start + 6 * brisk }
  expect times_since(mark, melody, sound => sound is :flute(_)) == [0, 360, 720]
  expect heading(tab) == "You turned it" and tab.is_visible("Line 1, passed")
}

test "the morning song begins its line again at a new pace, and the others follow at that" {
  tab = begin("The morning song", passed: every_line)
  wait(8500ms)
  expect heading(tab) == lines[2].turned
  mark = choose(tab, "Brisk")
  expect heading(tab) == lines[2].turned and tab.count(css("nav .passed")) == 8
  wait(30s)

  // Lines 3 to 8 backward, each with its breath.
  song = "O-x.xx..O-xxx.xO-..xx.xO-O-...xxxO-xxO-..O-x.xO-x.x..x.xO-xx.xxO-"
  notes = List.filled_by(song.size, i => i).filter(i => song[i] is 'O' | 'x')
  start = times_since(mark, 0, _ => true)[0]
  expect times_since(mark, start, sound => sound is :flute(_)) == notes.map(i => i * brisk)
  expect heading(tab) == "The whole wall, from its other end"
}

test "a duet's echo is still the player's own pass, at whatever pace the duet has come to" {
  tab = begin("Duet on line 5", passed: ["line-5"])
  for _ in 0..2 { play(tab, line_5) }

  play_presses(tab, 8, [(-33, 700), (901, 1602), (1853, 1944), (2700, 2791), (3252, 3343)])
  for (pace, beat, before_the_end) in [
    ("Brisk", brisk, [(-26, 560), (721, 1282), (1482, 1555), (2160, 2233), (2602, 2674)]),
    ("Steady", 450, [(-33, 700), (901, 1602), (1853, 1944), (2700, 2791), (3252, 3343)]),
    ("Gentle", gentle, [(-40, 840), (1081, 1922), (2224, 2333), (3240, 3349), (3902, 4012)]),
  ] {
    mark = choose(tab, pace)
    end = next_line_start(beat) + 8 * beat
    echoes = cues(_ => true)[mark..].filter(cue => cue.sound is :echo(_))
    expect echoes.map(cue => (end - cue.at - cue.length, end - cue.at)) == before_the_end.list()
    expect heading(tab) == "One row turns round" and tab.count(css(".lower .ink.good")) == 5
  }

  play(tab, line_5, beat: gentle)
  expect heading(tab) == "Both ways at once"
  mark = choose(tab, "Brisk")
  start = times_since(mark, 0, _ => true)[0]
  expect times_since(mark, start, sound => sound is :song(_, _)) == [0, 720, 1440, 2160, 2520]
  wait(5s)
  expect heading(tab) == "You met yourself coming back"
}

test "a pass that is recorded after a new pace comes back just as it was played" {
  tab = begin("Duet on line 5", passed: ["line-5"])
  for _ in 0..2 { play(tab, line_5) }

  mark = choose(tab, "Gentle")
  presses = [(-33, 800), (1081, 1902), (2223, 2314), (3240, 3331), (3902, 3993)]
  play_presses(tab, 8, presses, beat: gentle)
  end = next_line_start(gentle) + 8 * gentle
  echoes = cues(_ => true)[mark..].filter(cue => cue.sound is :echo(_))
  expect echoes.map(cue => (end - cue.at - cue.length, end - cue.at)) == presses.list()
}

test "a whole pass that is interrupted before its verdict neither wins nor loses anything" {
  (presses, pace, beat) = each(
    ([(0, 90), (450, 540), (900, 1600)].list(), "Gentle", gentle),
    ([(0, 90)].list(), "Brisk", brisk),
  )
  tab = begin("Line 1")
  learn(tab, "O-xx")
  start = next_line_start()
  hold_each(tab, start, presses)
  wait_to_hear(start + 2000)
  _ = choose(tab, pace)
  expect heading(tab) == "The birds turn round"
  sit_out(tab, "O-xx", beat: beat)
  expect heading(tab) == "Once more, backward" and verdicts().size == 3
  expect tab.stored(:local, "progress") is none
}

test "the settings pause the game, and a new pace keeps the lamp" {
  tab = begin("Line 1")
  play(tab, "O-xx")
  tab.click("Open settings")
  expect tab.is_visible("Changing the pace keeps your place.")
  tab.type("Pace", "Gentle")
  tab.press("escape")
  expect heading(tab) == "Paused"
  tab.press("space")
  play(tab, "O-xx", beat: 540)
  expect detail(tab) == "Clean. 1 more, and the birds will turn."
}
