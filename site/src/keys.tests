import test_tabs { open_tab }
import ./player { choose, has_cable }

with test_tabs

test "the keys open the chosen robot's hatches, and step through its builders" {
  tab = open_tab("/")
  choose(tab, "Gus")
  for key in ["2", "2", "b", "b"] { tab.press(key) }
  expect tab.is_visible("Gus’s chest is open") and tab.is_visible("24 inspections left")
  expect has_cable(tab, "Mabel", "Gus")
  for key in ["b", "b"] { tab.press(key) }
  expect has_cable(tab, "Lug", "Gus")
}

test "no key spends an inspection behind a dialog, or gives the first robot a builder" {
  tab = open_tab("/")
  choose(tab, "Dot")
  tab.press("b")
  tab.click("How to play")
  tab.press("1")
  tab.click("Got it")
  expect tab.is_visible("25 inspections left") and tab.stored(:local, "casebook") is none
}
