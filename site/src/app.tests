import test_tabs { css, open_tab }
import ./player { give_up, inspect }

with test_tabs

test "fourteen different robots stand on five shelves" {
  tab = open_tab("/")
  expect Set.of(tab.texts(css(".robot .name"))).size == 14
  expect tab.texts(css(".shelf b")) == ["1 flaw", "2 flaws", "3 flaws", "4 flaws", "5 flaws"]
}

test "the example in README.md runs as shown" {
  tab = open_tab("/?case=1")
  expect tab.is_visible("25 inspections left")
  tab.click("Open Lug’s chest")
  expect tab.texts(css(".compartment .is-flawed")) == ["pickle!"]
  inspect(tab, "Gus", "chest")
  expect tab.texts(css(".compartment li")) == ["spoon!", "battery", "pump", "fuse", "egg!"]
  expect tab.is_visible("2 spent, par 19")
  tab.click("Built by Lug")
  expect tab.name_of(css(".is-contradicted")) == "Lug built Gus"
  expect tab.is_visible("Lug can’t have built Gus: Lug has a pickle for a fuse, and Gus doesn’t.")
  tab.click("Built by Mabel")
  expect tab.count(css(".is-contradicted")) == 0 and tab.is_visible("9 still to link")
}

test "the rules can be read and put away" {
  tab = open_tab("/")
  tab.click("How to play")
  expect tab.is_visible("A workshop was left alone")
  expect tab.has_text(css(".help"), "Notes are free, and are never evidence.")
  tab.click("Got it")
  expect not tab.is_visible("A workshop was left alone")
}

test "poking at the workshop or the theater never breaks the page" {
  set_time_limit(240s)
  tab = open_tab("/")
  if each(false, true) { give_up(tab) }
  tab.run_random_steps(40)
}
