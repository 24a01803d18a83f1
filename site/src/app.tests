import test_tabs { css, open_tab }
import ./player { give_up }

with test_tabs

test "fourteen different robots stand on five shelves" {
  tab = open_tab("/")
  expect Set.of(tab.texts(css(".robot .name"))).size == 14
  expect tab.texts(css(".shelf b")) == ["1 flaw", "2 flaws", "3 flaws", "4 flaws", "5 flaws"]
}

test "the rules can be read and put away" {
  tab = open_tab("/")
  tab.click("How to play")
  expect tab.is_visible("A workshop was left alone")
  tab.click("Got it")
  expect not tab.is_visible("A workshop was left alone")
}

test "the workshop and the theater both fit a small phone" {
  set_time_limit(120s)
  tab = open_tab("/")
  tab.resize(360, 700)
  expect not tab.overflows_horizontally(css("html"))
  door = tab.bounding_box("Open Lug’s belly")
  expect door.y + door.height <= 700.0
  give_up(tab)
  expect not tab.overflows_horizontally(css("html"))
}
