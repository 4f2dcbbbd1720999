import test_tabs { BrowserTab, css, wait }
import ./judge { Pace }
import ./narrator { Narrator }
import ./player {
  FakeNarrator, FakeSpeaker, begin, being_said, click_anyway, cues, detail, every_line, heading,
  next_line_start, open_game, wait_to_hear,
}
import ./speaker { Speaker }

with test_tabs, Speaker = FakeSpeaker {}, Narrator = FakeNarrator {}

const clean = "Clean. 2 more, and the birds will turn."

type Way = space | enter | mouse

fn move(tab: BrowserTab, way: Way, is_down: Bool) {
  match (way, is_down) {
    (:mouse, true) => tab.pointer_down()
    (:mouse, false) => tab.pointer_up()
    (_, true) => tab.key_down(way.name)
    (_, false) => tab.key_up(way.name)
  }
}

// What the guide says about one pass through the first line. The presses may overlap.
fn remark_after(presses: [(Way, Int, Int)], pace: Pace = :steady) -> Text {
  tab = begin("Line 1", settings: [:pace(pace.title)])
  tab.hover(css("#key"))
  start = next_line_start(pace.beat)
  earlier_stops = Speaker.stop_pipe.calls.size
  moves = presses.flat_map(((way, from, to)) => [(from, way, true), (to, way, false)])
  for (time, way, is_down) in moves.sorted_by(it => it.0) {
    wait_to_hear(start + time)
    move(tab, way, is_down)
  }

  wait_to_hear(start + 2250)
  expect Speaker.start_pipe.calls.size == Speaker.stop_pipe.calls.size - earlier_stops
  detail(tab)
}

test "any two fingers can share the key, and neither loses or ends the other's note" {
  set_time_limit(120s)
  first = each(0..3)
  (a, b) = (Way.all[first], Way.all[(first + each(1, 2)) % 3])
  (presses, remark) = each(
    // They take turns, and each lands before the other has lifted.
    ([(a, 0, 930), (b, 900, 1380), (a, 1350, 1430)].list(), clean),
    // One lingers from the count, and lifts in the middle of the owl.
    ([(b, -450, 200), (a, 0, 700), (a, 900, 980), (a, 1350, 1430)].list(), clean),
    // One rests there throughout.
    ([(b, -900, 2100), (a, 0, 700), (a, 900, 980), (a, 1350, 1430)].list(), clean),
    // Both land on the owl, and either slips off.
    ([(a, 0, 700), (b, 30, 200), (a, 900, 980), (a, 1350, 1430)].list(), clean),
    ([(a, 0, 200), (b, 30, 700), (a, 900, 980), (a, 1350, 1430)].list(), clean),
    // A tap in the middle of the owl is still a wrong note.
    (
      [(a, 0, 700), (b, 500, 560), (a, 900, 980), (a, 1350, 1430)].list(),
      "That was a press too many.",
    ),
  )
  expect remark_after(presses) == remark
}

test "a late chick and an early one are two notes, though their keys overlap" {
  expect remark_after([(:space, 0, 540), (:space, 830, 1000), (:enter, 970, 1060)], :brisk) == clean
}

test "a key that is held through a pause, or from carrying on, is neither heard nor judged" {
  tab = begin("Line 1")
  tab.key_down("space")
  stops = Speaker.stop_pipe.calls.size
  tab.press("escape")
  expect Speaker.stop_pipe.calls.size == stops + 1
  if each(true, false) { tab.click(css("#key")) } else { tab.key_down("enter") }
  wait_to_hear(next_line_start() + 2250)
  expect Speaker.start_pipe.calls.size == 1 and detail(tab).starts_with("Listen for as long")
}

test "whenever the guide asks for the key, the space bar does as it says, wherever the focus was" {
  tab = begin("The morning song", passed: every_line)
  way = each("escape", "leave", "finish", "arrow")
  if way == "arrow" { tab.press("escape") }
  tab.focus(
    each("Line 3, passed", "Open settings", if way == "arrow" { "Hear the owl" } else { "Pause" })
  )
  match way {
    // The first Escape only closes the button's tooltip.
    "escape" => for _ in 0..2 { tab.press("escape") }
    "arrow" => tab.press("right")
    "finish" => wait(1m)
    else => {
      tab.hide()
      tab.show()
    }
  }

  expect being_said().contains("Press the key to")
  tab.press("space")
  expect heading(tab) == match way {
    "arrow" => "Play along"
    "finish" => "The quarry"
    else => "Day follows night."
  }
}

// Every button that is outside the chamber.
fn buttons_around(tab: BrowserTab) -> List<Text> {
  ["nav", ".tools", ".legend"].flat_map(
    group => List.filled_by(
      tab.count(css("{group} button")),
      i => css("{group} button:nth-of-type({i + 1})"),
    )
  )
}

test "whatever is clicked, the guide asks for the key only if the space bar then does as it says" {
  set_time_limit(120s)
  is_paused = each(true, false)
  tab = open_game()
  for button in buttons_around(tab) {
    tab.click("Line 1")
    if is_paused {
      tab.press("space")
      tab.click("Pause")
    }

    click_anyway(tab, button)
    if tab.is_visible("Done") {
      expect not being_said().contains("Press the key")
      tab.click("Done")
    }

    expect being_said().contains("Press the key to")
    tab.press("space")
    expect heading(tab) == "Play along"
  }
}

test "no button that has the focus swallows the space bar and does nothing" {
  set_time_limit(120s)
  tab = open_game()
  for button in buttons_around(tab) {
    tab.click("Line 1")
    tab.press("space")
    tab.click("Pause")
    if tab.attribute(button, "disabled") is not none { continue }
    sounds = cues(_ => true).size
    tab.press_in(button, "space")
    expect heading(tab) != "Paused" or cues(_ => true).size > sounds or tab.is_visible("Done")
    if tab.is_visible("Done") { tab.click("Done") }
  }
}
