import test_tabs { BrowserTab, css, open_tab }
import ../player {
  choose, give_up, guess, inspect, note, squander_inspections, start_over, tag, toggle_pencil,
}

with test_tabs

fn is_pencil_on(tab: BrowserTab) -> Bool { tab.attribute("Pencil", "aria-pressed") == "true" }

fn expect_nothing_spent_or_found(tab: BrowserTab) {
  expect tab.texts(css(".advice b, .left, .clues b, .found"))
    == ["25 inspections left", "0 of 14 flaws found.", "0 of 2 flaws found", "Try Lug’s head."]
}

test "a note goes from has, to lacks, to blank, and it spends nothing and leaves the hint" {
  tab = open_tab("/")
  tab.click("Hint")
  tab.click("Pencil")
  choose(tab, "Mabel")
  expect tab.count(css(".guess")) == 15 and tab.count(css(".door")) == 0
  for (state, line) in [
    ("has", "chest? In pencil: noted as having an egg for a gauge"),
    ("lacks", "chest? In pencil: noted as lacking an egg for a gauge"),
    ("blank", "chest?"),
  ] {
    tab.click(guess("egg"))
    expect tab.name_of(guess("egg")) == "Note on an egg for a gauge: {state}"
    expect tag(tab, "Mabel") == ["head?", line, "belly?"]
    expect tab.count(css(".tag .is-struck [data-shows=egg]")) == Int(state == "lacks")
    expect_nothing_spent_or_found(tab)
  }

  tab.press("2")
  expect tag(tab, "Mabel") == ["head?", "chest?", "belly?"]
  expect_nothing_spent_or_found(tab)
}

test "notes stay on the workbench with the pencil off, and an open hatch offers none" {
  tab = open_tab("/")
  inspect(tab, "Ivy", "head")
  note(tab, ["Ivy lacks egg", "Ivy has spoon"])
  expect tab.texts(css(".bench .jottings"))
    == ["chest? In pencil: noted as having a spoon for a gear, noted as lacking an egg for a gauge"]
  expect tab.count(css(".guess")) == 0
  toggle_pencil(tab)
  expect tab.texts(css(".guess"))
    == ["has?", "potato", "duck", "pickle", "lacks?", "banana", "sock", "daisy", "teapot", "carrot"]
}

test "notes can be made when there are no inspections left" {
  set_time_limit(120s)
  tab = open_tab("/")
  squander_inspections(tab)
  note(tab, ["Ivy has egg"])
  expect tab.count(css(".tag .sketch")) == 1
}

test "the pencil works by keyboard, and keeps the focus in its hatch" {
  tab = open_tab("/")
  tab.focus("Open Lug’s chest")
  for key in ["p", "tab", "tab", "enter", "space"] { tab.press(key) }
  expect is_pencil_on(tab) and tab.is_focused("Note on a potato for a battery: lacks")
  for key in ["p", "tab", "enter"] { tab.press(key) }
  expect not is_pencil_on(tab) and tab.is_visible("Lug’s chest is open")
}

test "the pencil is off whenever a case is opened, and practice begins with no notes" {
  tab = open_tab("/")
  note(tab, ["Ivy has egg"])
  toggle_pencil(tab)
  choose(tab, "Gus")
  expect is_pencil_on(tab)
  tab.click("Next case")
  expect not is_pencil_on(tab) and tab.count(css(".sketch")) == 0
  toggle_pencil(tab)
  tab.back()
  expect not is_pencil_on(tab) and tab.count(css(".sketch")) == 1
  toggle_pencil(tab)
  give_up(tab)
  start_over(tab)
  expect not is_pencil_on(tab) and tab.count(css(".sketch")) == 0
}

test "two tabs take turns at the same notes, and each has its own pencil" {
  (one, other) = (open_tab("/"), open_tab("/"))
  toggle_pencil(one)
  one.click(guess("egg"))
  expect not is_pencil_on(other)
  toggle_pencil(other)
  other.click(guess("egg"))
  one.click(guess("duck"))
  for tab in [one, other] {
    expect tab.texts(css(".guess.is-noted")) == ["has?", "lacks?"]
  }
}
