import test_tabs { css, open_tab }
import ../player { give_up, inspect, note, start_over, tag }

with test_tabs

test "tracing a flaw marks only the robots that were seen with it or without it" {
  tab = open_tab("/")
  expect tab.is_visible("0 of 14 flaws found.")
  for name in ["Mabel", "Gus", "Lug"] { inspect(tab, name, "chest") }
  inspect(tab, "Ivy", "head")
  expect tab.is_visible("3 of 14 flaws found.") and tab.count(css(".clues button")) == 3

  tab.click("Trace an egg for a gauge")
  expect tab.texts(css(".has-traced .name")) == ["Mabel", "Gus"]
  expect tab.texts(css(".lacks-traced .name")) == ["Lug"]
  tab.click("Trace an egg for a gauge")
  expect tab.count(css(".has-traced, .lacks-traced")) == 0
}

test "a traced flaw shows its notes apart from its findings, and they're kept and shared" {
  tab = open_tab("/")
  inspect(tab, "Gus", "chest")
  note(tab, ["Ivy has spoon", "Edna lacks spoon"])
  tab.click("Trace a spoon for a gear")
  expect tab.texts(css(".has-traced .name, .lacks-traced .name")) == ["Gus"]
  expect tab.texts(css(".noted-with-traced :is(.hunch, .name)")) == ["has?", "Ivy"]
  expect tab.texts(css(".noted-without-traced :is(.hunch, .name)")) == ["lacks?", "Edna"]
  tab.click("Trace an egg for a gauge")
  expect tab.count(css(".hunch")) == 0

  tab.click("Pencil")
  tab.reload()
  for it in [tab, open_tab("/")] {
    expect tag(it, "Ivy")[1] == "chest? In pencil: noted as having a spoon for a gear"
    expect tag(it, "Edna")[1] == "chest? In pencil: noted as lacking a spoon for a gear"
    expect it.attribute("Pencil", "aria-pressed") == "false"
  }

  tab.click("Next case")
  expect tab.count(css(".sketch")) == 0
}

test "a trace is forgotten when the case is left, or started over" {
  tab = open_tab("/")
  inspect(tab, "Gus", "chest")
  tab.click("Trace an egg for a gauge")
  expect tab.texts(css(".has-traced .name")) == ["Gus"]
  tab.click("Next case")
  tab.back()
  expect tab.count(css(".has-traced")) == 0 and tab.texts(css(".bench h2")) == ["Lug"]

  tab.click("Trace an egg for a gauge")
  expect tab.texts(css(".has-traced .name")) == ["Gus"]
  give_up(tab)
  start_over(tab)
  inspect(tab, "Gus", "chest")
  expect tab.count(css(".clues button")) == 2 and tab.count(css(".has-traced")) == 0
}
