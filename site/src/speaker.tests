import test_tabs { css }
import ./birds { Bird }
import ./player { begin, heading, open_game }

test "a real browser accepts the birds' voices, a round, the pipe and a pause" with test_tabs {
  tab = open_game()
  for bird in Bird.all { tab.click("Hear the {bird.title}") }

  for _ in 0..3 { tab.press_in(css("#key"), "space") }

  expect heading(tab) == "Play along"
  tab.press("escape")
  expect heading(tab) == "Paused"
}

test "the page can be reloaded in the middle of a round" with test_tabs {
  tab = begin("Line 1")
  tab.reload()
  tab.press("space")
  expect heading(tab) == "Line 1"
}

test "nothing that is pressed at random breaks the page" with test_tabs {
  set_time_limit(120s)
  tab = open_game()
  tab.run_random_steps(40)
  expect heading(tab) != ""
}
