import test_tabs { css, open_tab }

test "a real browser accepts each bird's voice" with test_tabs {
  tab = open_tab("/")
  for bird in Bird.all { tab.click("Hear the {bird.title}") }
  expect tab.count(css("[role=alert]")) == 0
}
