import test_tabs { BrowserTab, css, wait }
import ./narrator { Narrator }
import ./player {
  FakeNarrator, FakeSpeaker, begin, hold_each, lamps_lit, learn, next_line_start, open_game, play,
  wait_to_hear,
}
import ./speaker { Speaker }

with test_tabs, Speaker = FakeSpeaker {}, Narrator = FakeNarrator {}

fn owl_transform(tab: BrowserTab) -> Text? { tab.attribute(css(".bird:has(.owl)"), "transform") }

test "the wall counts in, and lights each bird as it is heard" {
  tab = begin("Line 1")
  start = next_line_start()
  wait_to_hear(start - 50)
  expect tab.texts(css(".count")) == ["4"] and tab.count(css(".singing")) == 0
  wait_to_hear(start + 800)
  expect tab.count(css(".singing .owl")) == 1 and tab.texts(css(".word.lit")) == ["night"]
  wait_to_hear(start + 1500)
  expect tab.texts(css(".word.lit")) == ["day"] and tab.count(css(".playhead")) == 1
}

test "a clean pass lights a lamp, and each press leaves a mark" {
  tab = begin("Line 1")
  play(tab, "O-xx")
  expect lamps_lit(tab) == 1 and tab.count(css(".ink.good")) == 3
  play(tab, "x.xx")
  expect tab.name_of(css(".lamps")) == "1 of 3 lamps lit" and tab.count(css(".ink.good")) == 2
  expect tab.attribute(css(".ink:not(.good)"), "x2") == "20"
}

test "each owl that a tap has outlasted is marked as a slip" {
  tab = begin("Line 2")
  for (last_tap, slips) in [(499, 0), (500, 1), (600, 2)] {
    hold_each(tab, next_line_start(), [
      (0, 600),
      (900, 990),
      (1350, 1440),
      (1800, 2300),
      (2700, 2700 + last_tap),
    ])
    wait(1s)
    expect tab.count(css(".ink.good")) == 5 - slips
    expect tab.count(css(".ink:not(.good):is([x1='0'], [x1='400'])")) == slips
  }
}

test "turned birds keep their places, keep still, and are played from the right" {
  tab = begin("Line 1")
  expect owl_transform(tab) == "translate(100 0) scale(1 1)"
  learn(tab, "O-xx")
  wait_to_hear(next_line_start())
  tab.key_down("space")
  wait(90ms)
  tab.key_up("space")
  wait(200ms)
  expect owl_transform(tab) == "translate(100 0) scale(-1 1)"
  expect tab.name_of(css(".wall svg"))
    == "Carved birds, facing right: owl, quail chick, quail chick"
  expect tab.attribute(css(".arrow"), "d") == "M445,14 l-26,14 l26,14Z"
  expect tab.count(css(".singing, .playhead, .star")) == 0
  expect (tab.attribute(css(".ink"), "x1"), tab.attribute(css(".ink"), "x2")) == ("380", "400")
}

test "the sun rises on a turned line, and its melody is drawn in stars" {
  tab = begin("Line 1")
  learn(tab, "O-xx")
  expect tab.count(css(".dawn")) == 0
  play(tab, "xxO-")
  wait(6s)
  expect tab.count(css(".dawn .star")) == 3

  // The owl's note is five semitones above the last chick's.
  expect tab.count(css(".star[transform='translate(350 -196)']")) == 1
  expect tab.count(css(".star[transform='translate(100 -216)']")) == 1
}

test "a groove is as long as its note, and a ring marks the beat of the vulture's rest" {
  tab = open_game()
  tab.click("Line 3")
  for (x, width) in [(5, 90), (105, 90), (305, 90), (405, 190)] {
    expect tab.count(css(".groove[x='{x}'][width='{width}']")) == 1
  }

  expect tab.attribute(css(".rest"), "cx") == "250"
}
