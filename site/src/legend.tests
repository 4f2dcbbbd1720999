import test_tabs { BrowserTab, css, wait }
import ./narrator { Narrator }
import ./player {
  FakeNarrator, FakeSpeaker, begin, change_settings, every_line, heading, learn, next_line_start,
  play, play_presses, wait_to_hear,
}
import ./rhythms { line_3, line_5, line_6 }
import ./speaker { Speaker }

with test_tabs, Speaker = FakeSpeaker {}, Narrator = FakeNarrator {}

const tap_first = "Tap, then rest"
const rest_first = "Rest, then tap"

fn facing_right(tab: BrowserTab) -> Int {
  tab.count(css(".legend [transform$='scale(-1 1)'] > .carving"))
}

fn expect_legend(tab: BrowserTab, stage: Str, vulture: Str) {
  expect heading(tab) == stage
  expect tab.texts(css(".legend small")) == ["Hold for two beats", "Tap", vulture]
  expect facing_right(tab) == if vulture == rest_first { 3 } else { 0 }
}

test "the legend puts the vulture's rest first from the turn until the birds turn back" {
  tab = begin("Line 6, passed", passed: every_line)
  expect_legend(tab, "Play along", tap_first)
  learn(tab, line_6)
  expect_legend(tab, "The birds turn round", rest_first)
  wait_to_hear(next_line_start())
  expect_legend(tab, "The birds turn round", rest_first)
  play(tab, "x.xxO-xxO-")
  expect_legend(tab, "Once more, backward", rest_first)
  tab.press("escape")
  expect_legend(tab, "Paused", rest_first)
  tab.press("space")
  expect_legend(tab, "Once more, backward", rest_first)
  play(tab, "x.xxO-xxO-")
  expect_legend(tab, "The birds turn back", tap_first)
}

// The rhythm that someone would play who had only the wall and the legend to go by.
fn as_the_legend_says(tab: BrowserTab) -> Text {
  (facing, some(names)) = tab.name_of(css(".wall svg")).cut_text(": ") else panic("no birds")
  birds = names.cut('.').0.split_text(", ").list()
  vulture = if tab.texts(css(".legend small"))[2] == rest_first { ".x" } else { "x." }
  in_order = if facing.ends_with("right") { birds.reversed() } else { birds }
  in_order.join("").replace("owl", "O-").replace("quail chick", "x").replace("vulture", vulture)
}

test "doing as the legend says passes any lesson that has a vulture" {
  set_time_limit(120s)
  title = each(
    "Line 3, passed",
    "Line 4, passed",
    "Line 5, passed",
    "Line 6, passed",
    "Line 7, passed",
    "Line 8, passed",
    "Duet on line 5",
    "Duet on line 7",
    "Duet on line 8",
  )
  tab = begin(title, passed: every_line)
  for _ in 0..4 { play(tab, as_the_legend_says(tab)) }

  expect heading(tab) == if title.starts_with("Duet") { "Both ways at once" } else { "That’s it" }
}

test "the legend stays turned through a lesson's ending, until the next is opened" {
  tab = begin("Line 1, passed", passed: every_line)
  learn(tab, "O-xx")
  play(tab, "xxO-")
  for stage in ["That’s it", "The hidden melody", "You turned it"] {
    expect_legend(tab, stage, rest_first)
    wait(4s)
  }

  tab.press("space")
  expect_legend(tab, "Line 2", tap_first)
}

test "the legend's pictures face right after one try that was played forward, and left after two" {
  tab = begin("Line 3, passed", passed: every_line)
  learn(tab, line_3)
  forward = [(0, 90), (450, 540), (1350, 1440), (1800, 2500)]
  play_presses(tab, 6, forward)
  expect_legend(tab, "Once more, backward", rest_first)
  play_presses(tab, 6, forward)
  expect_legend(tab, "The birds turn back", tap_first)
}

test "the legend stays turned at a new pace, but turns back when the lesson begins afresh" {
  tab = begin("Line 1, passed", passed: every_line)
  learn(tab, "O-xx")
  change_settings(tab, [:pace("Gentle")])
  tab.press("space")
  expect_legend(tab, "The birds turn round", rest_first)
  change_settings(tab, [:flip("Help in pieces")])
  expect_legend(tab, "Paused", rest_first)
  tab.press("space")
  expect_legend(tab, "Play along", tap_first)
}

test "the legend never changes in a duet, or in the morning song" {
  set_time_limit(120s)
  (title, passes, ending) = each(
    ("Duet on line 5", 4, "You met yourself coming back"),
    ("The morning song", 0, "The whole wall, from its other end"),
  )
  tab = begin(title, passed: every_line)
  always(
    () => tab.texts(css(".legend small"))[2] == tap_first and facing_right(tab) == 0,
    () => {
      for _ in 0..passes { play(tab, line_5) }
      wait(1m)
    },
  )
  expect_legend(tab, ending, tap_first)
}
