import test_tabs
import ./birds { Bird }
import ./player { heading, open_game }

test "a real browser accepts the birds' voices, a round, the pipe and a pause" with test_tabs {
  tab = open_game()
  for bird in Bird.all { tab.click("Hear the {bird.title}") }

  for _ in 0..3 { tab.press_in(test_tabs.css("#key"), "space") }

  expect heading(tab) == "Play along"
  tab.press("escape")
  expect heading(tab) == "Paused"
}
