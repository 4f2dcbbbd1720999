// What fits where on the screen, which only a real browser can tell.
import json
import test_tabs { BrowserTab, css, open_blank_tab, wait }
import ./narrator { Narrator }
import ./player { FakeNarrator, FakeSpeaker, heading, play }
import ./progress { Progress }
import ./speaker { Speaker }

with test_tabs, Speaker = FakeSpeaker {}, Narrator = FakeNarrator {}

// Opens the game on a phone, with every lesson unlocked.
fn open_phone(width: Int, height: Int) -> BrowserTab {
  tab = open_blank_tab()
  tab.add_touch_screen()
  tab.resize(width, height)
  tab.store(:local, "progress", json.encode(Progress {
    passed: List.filled_by(8, i => "line-{i + 1}"),
  }))

  tab.visit("/")
  tab.set_frame_rate(5)
  tab
}

fn expect_in_sight(tab: BrowserTab, stage: Str, width: Int = 844, height: Int = 390) {
  expect heading(tab) == stage
  for part in [".register, .poem li", ".lamps", ".prompt h2", ".prompt p", ".tools button"] {
    for box in tab.bounding_boxes(css(part)) {
      expect 0.0 <= box.x <= F64(width) - box.width and 0.0 <= box.y <= F64(height) - box.height
    }
  }
}

test "a phone that is held sideways shows the whole of the last duet" {
  set_time_limit(120s)
  tab = open_phone(844, 390)
  tab.tap("Duet on line 8")
  expect_in_sight(tab, "Duet on line 8")
  tab.tap(css("#key"))
  for stage in ["Play along", "Play along", "Play along", "One row turns round"] {
    expect_in_sight(tab, stage)
    play(tab, "O-xx.xxO-x.x")
  }

  expect_in_sight(tab, "Both ways at once")
  wait(8s)
  expect_in_sight(tab, "You met yourself coming back")
}
