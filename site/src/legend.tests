import test_tabs { BrowserTab, css }
import ./narrator { Narrator }
import ./player {
  FakeNarrator, FakeSpeaker, heading, learn, next_line_start, open_game_after, play, wait_to_hear,
}
import ./speaker { Speaker }

with test_tabs, Speaker = FakeSpeaker {}, Narrator = FakeNarrator {}

const tap_first = "Tap, then rest"
const rest_first = "Rest, then tap"

fn expect_legend(tab: BrowserTab, stage: Str, vulture: Str) {
  expect heading(tab) == stage
  expect tab.texts(css(".legend small")) == ["Hold for two beats", "Tap", vulture]
}

fn begin(title: Str) -> BrowserTab {
  tab = open_game_after(List.filled_by(8, i => "line-{i + 1}"))
  tab.click(title)
  tab.press("space")
  tab
}

test "the legend puts the vulture's rest first from the turn until the birds turn back" {
  tab = begin("Line 6, passed")
  expect_legend(tab, "Play along", tap_first)
  learn(tab, "O-xxO-xxx.")
  expect_legend(tab, "The birds turn round", rest_first)
  wait_to_hear(next_line_start())
  expect_legend(tab, "The birds turn round", rest_first)
  play(tab, "x.xxO-xxO-")
  expect_legend(tab, "Once more, backward", rest_first)
  tab.press("escape")
  expect_legend(tab, "Paused", rest_first)
  tab.press("space")
  expect_legend(tab, "Once more, backward", rest_first)
  play(tab, "x.xxO-xxO-")
  expect_legend(tab, "The birds turn back", tap_first)
}
