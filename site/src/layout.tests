// What fits where on the screen, which only a real browser can tell.
import test_tabs { BoundingBox, BrowserTab, becomes_true, css, wait }
import ./birds { beats_in }
import ./lessons { lessons }
import ./narrator { Narrator }
import ./player {
  FakeNarrator, FakeSpeaker, detail, every_line, get_stuck, heading, lamps_lit, learn,
  next_line_start, open_game, play, sideways, upright, wait_to_hear,
}
import ./rhythms { line_3, line_8 }
import ./speaker { Speaker }
import ./wall { Line, lines }

with test_tabs, Speaker = FakeSpeaker {}, Narrator = FakeNarrator {}

fn are_apart(boxes: [BoundingBox]) -> Bool {
  boxes.all(box => boxes.count(other => other.overlaps(box)) == 1)
}

fn is_within(box: BoundingBox, frame: BoundingBox) -> Bool {
  frame.x <= box.x <= frame.x + frame.width - box.width
    and frame.y <= box.y <= frame.y + frame.height - box.height
}

// The game is wholly on the screen, with every lesson's button, and no part of it covers another.
fn expect_in_sight(tab: BrowserTab, stage: Str, size: (Int, Int)) {
  (width, height) = size
  expect heading(tab) == stage
  on_the_wall = tab.bounding_boxes(css(".register, .poem li, .piece"))
  parts = on_the_wall + tab.bounding_boxes(css(".lamps, .prompt > *, #key, header button"))
  screen = BoundingBox { x: 0.0, y: 0.0, width: F64(width), height: F64(height) }
  expect parts.filter(part => not is_within(part, screen)) == []
  expect are_apart(parts + tab.bounding_boxes(css("h1, .legend button")))

  // The wall cuts off whatever is beyond its edges.
  wall = tab.bounding_box(css(".wall"))
  expect on_the_wall.filter(part => not is_within(part, wall)) == []
}

test "a phone that is held sideways shows the whole of the last duet" {
  set_time_limit(120s)
  tab = open_game(passed: every_line, phone: sideways)
  tab.tap("Duet on line 8")
  expect_in_sight(tab, "Duet on line 8", sideways)
  tab.tap(css("#key"))
  for stage in ["Play along", "Play along", "Play along", "One row turns round"] {
    expect_in_sight(tab, stage, sideways)
    play(tab, line_8)
  }

  expect_in_sight(tab, "Both ways at once", sideways)
  wait(8s)
  expect_in_sight(tab, "You met yourself coming back", sideways)
}

test "every lesson is in sight as it opens, plays and pauses, even after a scroll" {
  set_time_limit(120s)
  size = each(sideways, (667, 320), (932, 430), (568, 320), (320, 550))
  tab = open_game(passed: every_line, phone: size)
  for i, lesson in lessons {
    tab.tap(css("nav button:nth-of-type({i + 1})"))
    expect_in_sight(tab, lesson.title, size)
    tab.scroll_by(css(".prompt"), 0.0, 1000.0)
    tab.tap(css("#key"))
    playing = if lesson.kind == :song { "Day follows night." } else { "Play along" }
    expect_in_sight(tab, playing, size)
    tools = tab.bounding_boxes(css(".tools button"))
    tab.tap("Pause")
    expect_in_sight(tab, "Paused", size)
    expect tab.bounding_boxes(css(".tools button")) == tools
  }
}

const screen_styles: [u8] = embed "../screens.css"

// The game has least room where the styles change. So this gives the pixels on both sides of each
// size that they name, as in "(width < 40rem)".
fn around_each_change(dimension: Str) -> List<Int> {
  var sizes = List<Int>()
  for condition in screen_styles.utf8_lossy().split_text("({dimension} ").list()[1..] {
    rems = condition.cut_text("rem)").0.cut(' ').1?.to_int() else panic("a size is in whole rems")
    sizes += [16 * rems - 1, 16 * rems].filter(size => not sizes.has(size))
  }

  sizes.sorted()
}

const widths = [320, 375, 568, 960, 1920] + around_each_change("width")
const heights = [320, 490, 550, 1080] + around_each_change("height")

test "the styles change at the sizes that screens.css lists" {
  expect around_each_change("width") == [639, 640, 1087, 1088]
  expect around_each_change("height") == [607, 608, 703, 704, 799, 800]
}

fn expect_in_sight_on_every_screen(tab: BrowserTab, stage: Str) {
  for width in widths {
    for height in heights.filter(height => height >= 550 or width >= 568) {
      tab.resize(width, height)
      expect_in_sight(tab, stage, (width, height))

      // Nothing can be scrolled out of sight, and nothing on the wall is squeezed away to make
      // room.
      expect tab.bounding_box(css("main")).height == F64(height)
      expect not tab.overflows_horizontally(css("html"))
      expect tab.bounding_boxes(css(".bird, .poem")).all(box => box.height >= 20.0)
    }
  }
}

test "every screen that is large enough shows two rows of birds with the longest words" {
  set_time_limit(240s)
  tab = open_game(passed: every_line, phone: (320, 550))
  expect tab.count(css(".register")) == 2
  expect_in_sight_on_every_screen(tab, "Hieroglyphs are read from the end that the birds face")
  tab.tap("Duet on line 5")
  expect_in_sight_on_every_screen(tab, "Duet on line 5")
}

test "every screen that is large enough shows a piece's name with the longest remark" {
  set_time_limit(240s)
  tab = open_game(passed: every_line, phone: (320, 550))
  tab.tap("Line 3, passed")
  tab.tap(css("#key"))
  get_stuck(tab, line_3, last_try: "O-O-xx")
  wait_to_hear(next_line_start() - 900)
  expect detail(tab).starts_with("Let go of the second note, the quail chick’s, sooner. Play it")
  expect tab.is_visible("Last two birds")
  expect_in_sight_on_every_screen(tab, "The birds turn back")
}

test "sideways, a line is in sight as it turns, turns back and ends, though it was begun upright" {
  set_time_limit(120s)
  tab = open_game(passed: every_line, phone: (390, 600))
  tab.tap("Line 1, passed")
  tab.tap(css("#key"))
  tab.resize(sideways.0, sideways.1)
  learn(tab, "O-xx")
  for (stage, rhythm) in [
    ("The birds turn round", "xx.."),
    ("Once more, backward", "O-xx"),
    ("The birds turn back", "O-xx"),
    ("The birds turn round", "xxO-"),
  ] {
    expect_in_sight(tab, stage, sideways)
    play(tab, rhythm)
  }

  for stage in ["That’s it", "The hidden melody", "You turned it"] {
    expect_in_sight(tab, stage, sideways)
    wait(4s)
  }
}

test "a phone shows a piece's name with the rest of the game, clear of the birds" {
  set_time_limit(120s)
  tab = open_game(passed: every_line, phone: sideways)
  tab.tap("Line 8, passed")
  tab.tap(css("#key"))
  get_stuck(tab, line_8, last_try: "x.x..xx.xxO-")
  for (width, height) in [sideways, (667, 320), upright] {
    tab.resize(width, height)
    expect_in_sight(tab, "The birds turn back", (width, height))
    expect tab.is_visible("Last three birds")
    expect not tab.bounding_box(css(".piece")).overlaps(tab.bounding_box(css(".register")))
  }
}

test "a small screen shows the birds and the piece's name once they have walked back" {
  set_time_limit(120s)
  size = each((375, 553), (320, 550), (960, 490))
  tab = open_game(passed: every_line, phone: size)
  tab.tap("Duet on line 5")
  expect_in_sight(tab, "Duet on line 5", size)
  expect tab.count(css(".register")) == 2
  tab.tap("Line 3, passed")
  tab.tap(css("#key"))
  get_stuck(tab, line_3)
  wait_to_hear(next_line_start() - 900)
  expect_in_sight(tab, "The birds turn back", size)
  expect tab.is_visible("Last two birds") and tab.count(css(".bird")) == 4
}

test "a second tap on the spot where Pause was keeps the lesson and its lamp" {
  set_time_limit(120s)
  size = (360, 640)
  tab = open_game(phone: size)
  for _ in 0..2 { tab.tap(css("#key")) }

  play(tab, "O-xx")
  expect_in_sight(tab, "Play along", size)
  pause = tab.bounding_box("Pause")
  tab.tap("Pause")
  wait(1s)
  expect tab.bounding_box("Pause") == pause
  tab.finger_down(css("main"), pause.x + pause.width / 2.0, pause.y + pause.height / 2.0)
  tab.finger_up()
  expect tab.texts(css("[aria-current]")) == ["1"] and lamps_lit(tab) == 1
  tab.press("space")
  expect heading(tab) == "Play along" and lamps_lit(tab) == 1
}

test "every screen that is large enough shows the whole poem after the morning song" {
  set_time_limit(240s)
  tab = open_game(passed: every_line, phone: sideways)
  tab.tap("The morning song")
  tab.tap(css("#key"))
  wait(1m)
  tab.scroll_by(css(".prompt"), 0.0, 1000.0)
  expect_in_sight(tab, "The whole wall, from its other end", sideways)
  expect_in_sight_on_every_screen(tab, "The whole wall, from its other end")
}

// The morning song shows each line turned, with nothing to play.
fn hear_song_until(tab: BrowserTab, line: Line) {
  tab.tap(css("#key"))
  expect becomes_true(1m, () => heading(tab) == line.turned)
  tab.tap("Pause")
}

test "a turned vulture's tail is clear of the chick beside it" {
  set_time_limit(120s)
  tab = open_game(passed: every_line, phone: sideways)
  tab.tap("The morning song")
  for number in [6, 8] {
    hear_song_until(tab, lines[number - 1])
    expect are_apart(tab.bounding_boxes(css(".bird")))
  }
}

test "a standing bird keeps within its own beats either way round, so it can have any neighbor" {
  set_time_limit(120s)
  is_turned = each(false, true)
  tab = open_game(passed: every_line, phone: sideways)
  tab.tap("The morning song")
  for index, line in lines {
    if is_turned { hear_song_until(tab, line) } else { tab.tap("Line {index + 1}, passed") }

    // The ground reaches a fifth of a beat past each end of the row.
    ground = tab.bounding_box(css(".register"))
    beat = ground.width / (F64(beats_in(line.row)) + 0.4)
    for i, bird in tab.bounding_boxes(css(".bird")) {
      left = ground.x + (F64(beats_in(line.row[..i])) + 0.2) * beat
      expect left < bird.x and bird.x + bird.width < left + F64(line.row[i].bird.width) * beat
    }
  }
}

// A word's box has room for its ascenders and descenders, so for 11-pixel type it is 12 or more
// high.
fn expect_legible_words(tab: BrowserTab) {
  words = tab.bounding_boxes(css(".word"))
  for word in words { expect word.height >= 12.0 }
  for i in 1..words.size {
    expect words[i].x - (words[i - 1].x + words[i - 1].width) >= 3.0
  }
}

test "an upright phone has words that can be read under the longest line" {
  tab = open_game(passed: every_line, phone: upright)
  tab.tap("Line 8, passed")
  expect_legible_words(tab)
}

test "an upright phone has words that can be read under any line, including the quarry's" {
  set_time_limit(120s)
  tab = open_game(passed: every_line, phone: upright)
  for title in List.filled_by(8, i => "Line {i + 1}, passed") + List.filled(20, "The quarry") {
    tab.tap(title)
    expect_legible_words(tab)
  }
}

test "the longest line and the key fit on a phone" {
  tab = open_game()
  tab.resize(390, 800)
  tab.click("Line 8")
  key = tab.bounding_box(css("#key"))
  expect not tab.overflows_horizontally(css("html")) and key.y + key.height <= 800.0
}

test "a small phone can still pause after a finger has dragged in the chamber" {
  tab = open_game()
  tab.resize(375, 550)
  tab.tap("Line 1")
  tab.tap(css("#key"))

  // A finger in the chamber is playing a note, so it can't scroll.
  tab.finger_down(css(".prompt"), 20.0, 20.0)
  tab.finger_move(css(".prompt"), 20.0, 200.0)
  tab.finger_up()
  expect tab.bounding_box("Pause").y >= 0.0
}

// The lowest of these are too small for the whole game, so they scroll under the header.
test "on any screen, the pause and the settings stay in sight during a lesson, clear of the key" {
  set_time_limit(120s)
  (width, height) =
    each((320, 400), (320, 480), (375, 550), (390, 800), (800, 340), (1280, 400), (1280, 800))
  tab = open_game()
  tab.resize(width, height)
  tab.tap("Line 8")
  tab.tap(css("#key"))
  for tool in tab.bounding_boxes(css(".tools button")) {
    expect 0.0 <= tool.y <= F64(height) - tool.height and 0.0 <= tool.x <= F64(width) - tool.width
    expect not tool.overlaps(tab.bounding_box(css("#key")))
  }

  tab.tap("Pause")
  expect heading(tab) == "Paused"
}
