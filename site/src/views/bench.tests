import test_tabs { css, open_tab }
import ../player { choose, inspect, squander_inspections, tag }

with test_tabs

test "an inspection opens one hatch on one robot, and its tag remembers what was there" {
  tab = open_tab("/")
  expect tab.texts(css(".meter p")) == ["25 inspections left", "0 spent, par 19"]
  inspect(tab, "Ivy", "chest")
  expect tab.texts(css(".compartment li")) == ["spoon!", "battery", "pump", "fuse", "egg!"]
  expect tab.count(css(".compartment [data-shows=spoon], .compartment [data-shows=pump]")) == 2
  expect tab.texts(css(".found")) == ["2 of 4 flaws found"]
  inspect(tab, "Ivy", "head")
  expect tab.texts(css(".meter p")) == ["23 inspections left", "2 spent, par 19"]
  expect tab.count(css(".tokens i:not(.is-spent)")) == 23
  expect tab.count(css(".tokens .is-spare")) == 6

  choose(tab, "Gus")
  expect tab.count(css(".compartment li")) == 0
  expect tag(tab, "Gus") == ["head?", "chest?", "belly?"]
  expect tag(tab, "Ivy") == ["head ok", "chest: a spoon for a gear, an egg for a gauge", "belly?"]
  expect tab.count(css(".tag [data-shows]")) == 2 and tab.count(css(".tag [data-shows=egg]")) == 1
}

test "pressing a door twice costs one inspection" {
  tab = open_tab("/")
  tab.press_in("Open Lug’s chest", "enter")
  tab.press("enter")
  expect tab.is_visible("24 inspections left")
}

test "no hatch opens once the inspections have run out" {
  tab = open_tab("/")
  squander_inspections(tab)
  tab.press_in("Open Fizz’s chest", "enter")
  expect tab.is_visible("0 inspections left")
  expect tag(tab, "Fizz") == ["head: crossed wires", "chest?", "belly?"]
}

test "with no inspections left, each door says so, and its key does nothing" {
  set_time_limit(120s)
  tab = open_tab("/")
  squander_inspections(tab)
  choose(tab, "Gus")
  expect tab.texts(css(".door span")) == List.filled(3, "No inspections left")
  tab.press("1")
  expect tag(tab, "Gus")[0] == "head?"
  expect tab.texts(css(".meter p")) == ["0 inspections left", "25 spent, par 19"]
}
