// How fingers, the mouse and keys become presses, alone and when they overlap.
import test_tabs { BrowserTab, css, wait }
import ./judge { Pace }
import ./narrator { Narrator }
import ./player {
  FakeNarrator, FakeSpeaker, begin, detail, heading, hold_each, next_line_start, open_game,
  wait_to_hear,
}
import ./speaker { Speaker }

with test_tabs, Speaker = FakeSpeaker {}, Narrator = FakeNarrator {}

const clean = "Clean. 2 more, and the birds will turn."

test "a finger starts its own note if it lands 80 ms or more after another" {
  (gap, is_new) = each((0.0, false), (79.9, false), (80.0, true), (140.0, true))
  var grip = Grip()
  expect grip.land(:pointer(1), 1000.0)
  expect grip.land(:pointer(2), 1000.0 + gap) == is_new
}

test "a mouse or a finger can be the key" {
  set_time_limit(120s)
  tab = open_game()
  tab.tap(css(".wall"))
  expect heading(tab) == "Line 1"
  tab.click(css("#key"))
  start = next_line_start()
  tab.hover(css(".prompt"))
  for (from, to) in [(0, 700), (900, 990), (1350, 1440)] {
    wait_to_hear(start + from)
    tab.pointer_down()
    wait_to_hear(start + to)
    tab.pointer_up()
  }

  wait(1s)
  expect detail(tab) == "Clean. 2 more, and the birds will turn."
}

test "the right mouse button isn't the key" {
  tab = begin("Line 1")
  start = next_line_start()
  hold_each(tab, start, [(0, 700), (900, 990), (1350, 1440)])
  wait_to_hear(start + 1600)
  tab.right_click(css(".wall"))
  wait_to_hear(start + 2250)
  expect Speaker.start_pipe.calls.size == 3 and detail(tab) == clean
}

test "a touch that is interrupted lets go of the key" {
  tab = begin("Line 1")
  tab.finger_down(css(".prompt"), 20.0, 20.0)
  expect tab.count(css("#key.down")) == 1
  tab.cancel_touch()
  expect tab.count(css("#key.down")) == 0
}

test "a tap counts though the other thumb is still lifting from the owl" {
  tab = begin("Line 1")
  start = next_line_start()
  wait_to_hear(start)
  tab.finger_down(css(".prompt"), 20.0, 20.0, finger: 1)
  wait_to_hear(start + 900)
  tab.finger_down(css(".prompt"), 220.0, 20.0, finger: 2)
  wait(30ms)
  tab.finger_up(finger: 1)
  wait(50ms)
  tab.finger_up(finger: 2)
  wait_to_hear(start + 1350)
  tab.tap(css(".prompt"))
  wait(1s)
  expect detail(tab) == "Clean. 2 more, and the birds will turn."
}

type Way = space | enter | mouse

fn move(tab: BrowserTab, way: Way, is_down: Bool) {
  match (way, is_down) {
    (:mouse, true) => tab.pointer_down()
    (:mouse, false) => tab.pointer_up()
    (_, true) => tab.key_down(way.name)
    (_, false) => tab.key_up(way.name)
  }
}

// What the guide says about one pass through the first line. The presses may overlap.
fn remark_after(presses: [(Way, Int, Int)], pace: Pace = :steady) -> Text {
  tab = begin("Line 1", settings: [:pace(pace.title)])
  tab.hover(css("#key"))
  start = next_line_start(pace.beat)
  earlier_stops = Speaker.stop_pipe.calls.size
  moves = presses.flat_map(((way, from, to)) => [(from, way, true), (to, way, false)])
  for (time, way, is_down) in moves.sorted_by(it => it.0) {
    wait_to_hear(start + time)
    move(tab, way, is_down)
  }

  wait_to_hear(start + 2250)
  expect Speaker.start_pipe.calls.size == Speaker.stop_pipe.calls.size - earlier_stops
  detail(tab)
}

test "any two fingers can share the key, and neither loses or ends the other's note" {
  set_time_limit(120s)
  first = each(0..3)
  (a, b) = (Way.all[first], Way.all[(first + each(1, 2)) % 3])
  (presses, remark) = each(
    // They take turns, and each lands before the other has lifted.
    ([(a, 0, 930), (b, 900, 1380), (a, 1350, 1430)].list(), clean),
    // One lingers from the count, and lifts in the middle of the owl.
    ([(b, -450, 200), (a, 0, 700), (a, 900, 980), (a, 1350, 1430)].list(), clean),
    // One rests there throughout.
    ([(b, -900, 2100), (a, 0, 700), (a, 900, 980), (a, 1350, 1430)].list(), clean),
    // Both land on the owl, and either slips off.
    ([(a, 0, 700), (b, 30, 200), (a, 900, 980), (a, 1350, 1430)].list(), clean),
    ([(a, 0, 200), (b, 30, 700), (a, 900, 980), (a, 1350, 1430)].list(), clean),
    // A tap in the middle of the owl is still a wrong note.
    (
      [(a, 0, 700), (b, 500, 560), (a, 900, 980), (a, 1350, 1430)].list(),
      "That was a press too many.",
    ),
  )
  expect remark_after(presses) == remark
}

test "a late chick and an early one are two notes, though their keys overlap" {
  expect remark_after([(:space, 0, 540), (:space, 830, 1000), (:enter, 970, 1060)], :brisk) == clean
}
