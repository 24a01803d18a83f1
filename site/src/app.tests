import test_tabs { css, open_tab }
import ./player { give_up }

with test_tabs

test "fourteen different robots stand on five shelves" {
  tab = open_tab("/")
  expect Set.of(tab.texts(css(".robot .name"))).size == 14
  expect tab.texts(css(".shelf b")) == ["1 flaw", "2 flaws", "3 flaws", "4 flaws", "5 flaws"]
}

test "the rules can be read and put away" {
  tab = open_tab("/")
  tab.click("How to play")
  expect tab.is_visible("A workshop was left alone")
  expect tab.has_text(css(".help"), "Notes are free, and are never evidence.")
  tab.click("Got it")
  expect not tab.is_visible("A workshop was left alone")
}

test "poking at the workshop or the theater never breaks the page" {
  set_time_limit(240s)
  tab = open_tab("/")
  if each(false, true) { give_up(tab) }
  tab.run_random_steps(40)
}
