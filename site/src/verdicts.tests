// Which passes get a bell or a knock, when that is heard, and what follows it.
import test_tabs { wait }
import ./cue { Sound }
import ./judge { Pace }
import ./narrator { Narrator }
import ./player {
  FakeNarrator, FakeSpeaker, begin, cues, heading, hold_each, lamps_lit, learn, next_line_start,
  play, wait_to_hear,
}
import ./rhythms { line_3, line_5, line_6 }
import ./speaker { Speaker }

with test_tabs, Speaker = FakeSpeaker {}, Narrator = FakeNarrator {}

fn times_of(is_wanted: fn(Sound) -> Bool) -> List<Int> { cues(is_wanted).map(cue => cue.at) }

test "a knock comes a beat before the stamps or the steps" with Speaker = FakeSpeaker { lag: 40 } {
  tab = begin("Line 1")
  learn(tab, "O-xx")
  for _ in 0..2 { play(tab, "xx..") }

  knocks = times_of(sound => sound == :knock)
  expect times_of(sound => sound is :stamp(_))[4] - knocks[0] == 450
  expect times_of(sound => sound is :step(_))[8] - knocks[1] == 450
}

test "a bell comes a beat before the whole warning, or the birds' answer" {
  tab = begin("Line 1")
  learn(tab, "O-xx")
  play(tab, "xxO-")
  bells = times_of(sound => sound is :bell(_))
  expect times_of(sound => sound is :step(_) | :stamp(_))
    == List.filled_by(12, i => bells[2] + 450 * (i + 1))
  expect (bells[2] - times_of(sound => sound is :clap(_))[0]) % 450 == 0
  expect times_of(sound => sound is :song(_, _))[9] - bells[3] == 450
}

test "a bell that is on time holds nothing up" with Speaker = FakeSpeaker { lag: 0 } {
  tab = begin("Line 1")
  line_end = next_line_start() + 1800
  play(tab, "O-xx")
  expect times_of(sound => sound is :bell(_)) == [line_end + 450]
  expect times_of(sound => sound is :clap(_))[4] == line_end + 900
}

test "a pass that is only listened to leaves no beat for a verdict" {
  tab = begin("Line 1")
  line_end = next_line_start() + 1800
  play(tab, "....")
  expect times_of(sound => sound is :clap(_))[4] == line_end + 900
}

test "each verdict has just one beat to itself, at any pace and delay, and on a page that stalls" {
  set_time_limit(120s)
  (title, spelled, ending) = each(
    ("Line 1", "O-xx O-xx O-xx xx.. xxx. O-x. O-xx xxO-", "That’s it"),
    (
      "Line 3",
      "{line_3} {line_3} {line_3} x..... x..... {line_3} x..... x..... xO- O-x {line_3} O-x.xx",
      "That’s it",
    ),
    (
      "Duet on line 5",
      "{line_5} {line_5} {line_5} O-...... x.x.x.xx O-...... {line_5} {line_5}",
      "Both ways at once",
    ),
  )
  passes = spelled.words().list()
  pace = Pace.all[each(0..3)]
  (delay, frame_rate) = each((-100, 20), (0, 5), (500, 5), (0, 1))
  tab = begin(title, passed: ["line-5"], settings: [:pace(pace.title), :delay(delay)])
  tab.set_frame_rate(frame_rate)
  for rhythm in passes {
    play(tab, rhythm, late: delay, beat: pace.beat)
    wait(2s / frame_rate)
  }

  verdicts = times_of(sound => sound is :bell(_) | :knock)
  others = times_of(sound => sound is not :bell(_) | :knock)
  expect heading(tab) == ending and verdicts.size == passes.size
  for verdict in verdicts {
    expect (verdict - others[0]) % pace.beat == 0
    expect others.filter(at => at >= verdict).min() == verdict + pace.beat
  }
}

test "a pass gets a bell and a lamp only if its holds are longer than its taps" {
  (title, presses, is_clean) = each(
    ("Line 3", [(0, 90), (450, 1100), (1350, 1440), (1950, 2250)].list(), false),
    ("Line 3", [(0, 90), (450, 1000), (1350, 1440), (1800, 2350)].list(), false),
    ("Line 3", [(0, 90), (450, 1000), (1350, 1440), (1800, 2351)].list(), true),
    ("Line 1", [(0, 900), (900, 1350), (1350, 2000)].list(), true),
    ("Line 1", [(150, 450), (900, 990), (1350, 1440)].list(), true),
  )
  tab = begin(title)
  hold_each(tab, next_line_start(), presses)
  wait(1s)
  verdicts = cues(sound => sound is :bell(_) | :knock).map(cue => cue.sound)
  if is_clean {
    expect verdicts == [:bell(1)] and lamps_lit(tab) == 1
  } else {
    expect verdicts == [:knock] and lamps_lit(tab) == 0
  }
}

test "a pass is judged half a beat after its end has been heard, whatever the sound delay" {
  delay = each(-100, 0, 500)
  tab = begin("Line 1", settings: [:delay(delay)])
  tab.set_frame_rate(50)
  start = next_line_start() + delay
  hold_each(tab, start, [(0, 700), (900, 980), (1350, 1430)])
  wait_to_hear(start + 2020)
  expect cues(sound => sound is :bell(_) | :knock).is_empty()
  wait_to_hear(start + 2060)
  expect cues(sound => sound is :bell(_) | :knock).map(cue => cue.sound) == [:bell(1)]
}

test "a key that has been down since before the verdict can't be held over an opening rest" {
  tab = begin("Line 6")
  learn(tab, line_6)
  wait_to_hear(next_line_start() + 4500)
  tab.key_down("space")
  wait(1s)
  wait_to_hear(next_line_start() + 400)
  tab.key_up("space")
  play(tab, ".xxxO-xxO-")
  expect heading(tab) == "The birds turn back"
}
