// How the page teaches a line in pieces to someone who is stuck.
import test_tabs { BrowserTab, css, wait }
import ./birds { Glyph }
import ./cue { Cue, Sound }
import ./narrator { Narrator }
import ./pieces { piece_sizes }
import ./player {
  Change, FakeNarrator, FakeSpeaker, begin, being_said, change_settings, cues, detail, get_stuck,
  heading, lamps_lit, learn, name_shown, next_line_start, play, play_presses, sit_out, wait_to_hear,
}
import ./rhythms {
  backward, bird_of, line_2, line_3, line_4, line_5, line_6, line_7, line_8, rhythm_of,
}
import ./speaker { Speaker }
import ./wall { lines }

with test_tabs, Speaker = FakeSpeaker {}, Narrator = FakeNarrator {}

// Two of the eighth line's pieces.
const last_five = "xxO-x.x"
const last_three = "O-x.x"

// What has been cued since the latest footsteps began.
fn since_the_walk(is_wanted: fn(Sound) -> Bool) -> List<Cue> {
  steps = cues(sound => sound is :step(_))
  cues(is_wanted).filter(cue => cue.at >= steps[steps.size - 8].at)
}

fn birds_singing() -> Int {
  start = next_line_start()
  cues(sound => sound is :song(_, _)).count(cue => cue.at >= start)
}

fn stuck_on_line_eight() -> BrowserTab {
  tab = begin("Line 8")
  get_stuck(tab, line_8, last_try: "x.x..xx.xxO-")
  tab
}

test "each line is built up through its pieces, and only the whole of it is sung turned" {
  set_time_limit(120s)
  (number, spelled) = each(
    (1, "O-xx"),
    (2, "O-x xxO-x {line_2}"),
    (3, "xO- {line_3}"),
    (4, "xO- xxxO- {line_4}"),
    (5, "x.xx {line_5}"),
    (6, "xx. O-xxx. xxO-xxx. {line_6}"),
    (7, "xO- xO-x.xO- {line_7}"),
    (8, "O-x.x xxO-x.x xx.xxO-x.x {line_8}"),
  )
  tab = begin("Line {number}")
  rhythms = spelled.words().list()
  get_stuck(tab, rhythms[rhythms.size - 1])
  for i, rhythm in rhythms {
    size = rhythm.bytes.count(sign => sign is 'O' | 'x')
    name = if i == rhythms.size - 1 {
      "The whole line"
    } else {
      "Last {["two", "three", "four", "five", "six", "seven"][size - 2]} birds"
    }

    news = if number == 1 { "They turn back" } else if i == 0 { name } else { "Good. {name}" }
    expect birds_singing() == size and lamps_lit(tab) == 2 and being_said() == "{news}. Play along."
    expect tab.count(css(".bird:not(.dimmed)")) == size
    play(tab, rhythm)
    expect name_shown(tab) == if number == 1 { "" } else { name }
    expect birds_singing() == 0 and cues(sound => sound is :flute(_) | :harp(_)).is_empty()
    expect tab.count(css("nav .passed")) == 0
    play(tab, backward(rhythm))
  }

  expect name_shown(tab) == ""
  wait(15s)
  turned = lines[number - 1].row.reversed()
  expect since_the_walk(sound => sound is :song(_, _) | :flute(_)).map(cue => cue.sound)
    == turned.map(glyph => Sound.song(glyph.bird, glyph.pitch))
      + turned.map(glyph => Sound.flute(glyph.pitch))
  expect heading(tab) == "You turned it" and tab.count(css("nav .passed")) == 1
}

test "a line from the quarry is built up through its pieces too" {
  tab = begin("The quarry")
  calls = tab.texts(css(".word"))
  sizes = piece_sizes(calls.map(call => Glyph { bird: bird_of(call).0, pitch: :do }))
  get_stuck(tab, rhythm_of(calls))
  for size in sizes {
    expect birds_singing() == size
    rhythm = rhythm_of(calls[calls.size - size..])
    play(tab, rhythm)
    play(tab, backward(rhythm))
  }

  expect sizes.size > 1 and heading(tab) == "That’s it"
}

test "the shortest piece has the whole warning, and listening or slipping costs nothing" {
  tab = stuck_on_line_eight()
  start = next_line_start()
  expect cues(sound => sound == :knock).map(cue => cue.at) == [start - 13 * 450]
  expect being_said() == "Missed the third. Last three birds. Play along."
  expect tab.count(css(".bird.dimmed[opacity='0.25']")) == 5 and lamps_lit(tab) == 2
  wait_to_hear(start - 700)
  expect being_said() == ""
  expect since_the_walk(sound => sound is :step(_) | :clap(_) | :pulse).map(cue => cue.at - start)
    == List.filled_by(8 + 4 + 5, i => (i - 12) * 450)
  expect since_the_walk(sound => sound is :song(_, _)).map(cue => (cue.sound, cue.at - start))
    == [(:song(:owl, :high_do), 0), (:song(:vulture, :sol), 900), (:song(:chick, :mi), 1800)]
  expect since_the_walk(sound => sound is :song(_, _)).map(cue => cue.pan)
    == cues(sound => sound is :song(_, _))[5..8].map(cue => cue.pan)
  for rhythm in [".....", "O-xxx", "x...."] {
    play(tab, rhythm)
    expect heading(tab) == "Play along" and birds_singing() == 3 and lamps_lit(tab) == 2
  }
}

test "a clean try at a piece gets its bell and the next piece, and unlocks nothing" {
  tab = stuck_on_line_eight()
  play_presses(tab, 5, [(0, 700), (900, 990), (1800, 1890)])
  expect since_the_walk(sound => sound is :step(_) | :stamp(_)).size == 12
  start = next_line_start()
  play_presses(tab, 5, [(0, 90), (900, 990), (1350, 2100)])
  [bell, step, ..] = cues(_ => true).filter(cue => cue.at >= start + 2250) else panic("no bell")
  expect bell.sound == :bell(4) and step.sound == :step(7) and step.at == bell.at + 450
  expect being_said() == "Good. Last five birds. Play along."
  expect detail(tab) == "Good. Play it their way once more."
  expect cues(sound => sound is :song(_, _)).count(cue => cue.at >= start) == 5
  expect birds_singing() == 5 and cues(_ => true).all(cue => (cue.at - start) % 450 == 0)
  expect tab.is_visible("Duet on line 8, locked")

  // A fake speaker can't be hushed by a page that is unloading, so this pauses first.
  tab.press("escape")
  tab.reload()
  expect tab.is_visible("Duet on line 8, locked") and tab.stored(:local, "progress") is none
}

test "a pause keeps the piece, the lamps and the misses, and two misses lead to the piece before" {
  tab = stuck_on_line_eight()
  play(tab, last_three)
  play(tab, backward(last_three))
  play(tab, last_five)
  sit_out(tab, last_five)
  wait(3s)
  tab.press("escape")
  wait(1m)
  expect name_shown(tab) == "Last five birds" and tab.count(css(".bird.dimmed")) == 3
  tab.press("space")
  start = next_line_start()
  expect heading(tab) == "Once more, backward" and lamps_lit(tab) == 3
  expect cues(sound => sound == :pulse).count(cue => cue.at >= start) == 7
  expect tab.is_visible("Rest, then tap")
  sit_out(tab, last_five)
  expect birds_singing() == 3 and being_said() == "Last three birds. Play along."
  for _ in 0..3 { play(tab, last_three) }

  expect heading(tab) == "The birds turn back" and birds_singing() == 3
}

test "a fresh start forgets the piece, the lamps and how often the birds turned back" {
  control = each("Line 8", "Help in pieces")
  tab = stuck_on_line_eight()
  if control == "Line 8" {
    tab.click(control)
    expect tab.count(css(".dimmed, .piece")) == 0
  } else {
    // The lesson begins with the other setting, and then again with the first.
    for _ in 0..2 {
      change_settings(tab, [:flip(control)])
      tab.press("space")
      expect tab.count(css(".dimmed, .piece")) == 0 and lamps_lit(tab) == 0
    }

    tab.press("escape")
  }

  wait(1m)
  tab.press("space")
  expect birds_singing() == 8 and lamps_lit(tab) == 0
  learn(tab, line_8)
  for _ in 0..2 { sit_out(tab, line_8) }

  expect heading(tab) == "The birds turn back" and birds_singing() == 8
}

test "a piece's birds are lit and marked in their usual places, and the arrow is at its start" {
  tab = stuck_on_line_eight()
  expect tab.texts(css(".word.dimmed")) == ["silent", "never", "singing", "away", "not"]
  expect tab.attribute(css(".bird:not(.dimmed):has(.owl)"), "transform")
    == "translate(800 0) scale(-1 1)"
  expect tab.attribute(css(".arrow"), "d") == "M655,14 l26,14 l-26,14Z"
  wait_to_hear(next_line_start() + 300)
  expect tab.texts(css(".word.lit")) == ["home"]
    and tab.count(css(".singing:not(.dimmed) .owl")) == 1
  sit_out(tab, last_three)
  play(tab, last_three)
  for left in [700, 900, 1100] { expect tab.count(css(".ink.good[x1='{left}']")) == 1 }

  // The marks stay under their birds, though the piece has grown.
  play(tab, backward(last_three))
  for right in [1200, 1000, 900] { expect tab.count(css(".ink.good[x2='{right}']")) == 1 }
}

test "with ears only, the piece is named, but every bird is hidden until the whole line is right" {
  tab = begin("Line 3")
  change_settings(tab, [:flip("Ears only")])
  tab.press("space")
  get_stuck(tab, line_3)
  for rhythm in ["xO-", "O-x", line_3, "O-x.xx"] {
    expect not tab.is_visible(css(".bird")) and tab.is_visible(css(".piece"))
    play(tab, rhythm)
  }

  expect tab.is_visible(css(".bird"))
}

test "a duet has no pieces, and nor has a line if that help is off" {
  (title, rhythm, birds, is_off) =
    each(("Duet on line 5", line_5, 5, false), ("Line 8", line_8, 8, true))
  settings: List<Change> = if is_off { [:flip("Help in pieces")] } else { [] }
  tab = begin(title, passed: ["line-5"], settings: settings)
  get_stuck(tab, rhythm)
  expect birds_singing() == birds and being_said() == "They turn back. Play along."
  expect tab.count(css(".dimmed, .piece")) == 0 and lamps_lit(tab) == 2
  play(tab, rhythm)
  play(tab, if is_off { backward(rhythm) } else { "{rhythm}" })
  expect tab.is_visible("{title}, passed")
}
