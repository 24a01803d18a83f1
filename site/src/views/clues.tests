import test_tabs { css, open_tab }
import ../player { inspect }

with test_tabs

test "tracing a flaw marks only the robots that were seen with it or without it" {
  tab = open_tab("/")
  expect tab.is_visible("0 of 14 flaws found.")
  for name in ["Mabel", "Gus", "Lug"] { inspect(tab, name, "chest") }
  inspect(tab, "Ivy", "head")
  expect tab.is_visible("3 of 14 flaws found.") and tab.count(css(".clues button")) == 3

  tab.click("Trace an egg for a gauge")
  expect tab.texts(css(".has-traced .name")) == ["Mabel", "Gus"]
  expect tab.texts(css(".lacks-traced .name")) == ["Lug"]
  tab.click("Trace an egg for a gauge")
  expect tab.count(css(".has-traced, .lacks-traced")) == 0
}
