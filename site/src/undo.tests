import test_tabs { BrowserTab, css, open_tab }
import ./player {
  choose, cross_out, crossed_out, give_up, guess, has_cable, inspect, link, link_everyone_rightly,
  note, present, start_over, suspect, toggle_pencil,
}
import ./saves { open_with_save, save_of }

with test_tabs

fn undo(tab: BrowserTab) { tab.click(css(".undo")) }

fn is_dimmed(tab: BrowserTab) -> Bool { tab.is_disabled("Undo") }

fn on_workbench(tab: BrowserTab) -> Text { tab.texts(css(".bench h2"))[0] }

fn has_only_dots_cables(tab: BrowserTab) -> Bool {
  tab.count(css(".cable")) == 3 and ["Lug", "Mabel", "Ada"].all(name => has_cable(tab, "Dot", name))
}

test "in a fresh case, Undo is dimmed and U does nothing" {
  tab = open_tab("/")
  expect is_dimmed(tab)
  tab.press("u")
  expect has_only_dots_cables(tab) and tab.texts(css(".present small")) == ["10 still to link"]
  expect on_workbench(tab) == "Lug" and tab.stored(:local, "casebook") is none
}

test "a drop on the wrong builder is taken back, and then the link before it" {
  tab = open_tab("/")
  link(tab, "Gus", "Mabel")
  tab.drag("Gus", "Lug")
  choose(tab, "Hob")
  expect has_cable(tab, "Lug", "Gus") and not is_dimmed(tab)
  undo(tab)
  expect has_cable(tab, "Mabel", "Gus") and on_workbench(tab) == "Gus"
  tab.press("u")
  expect has_only_dots_cables(tab) and is_dimmed(tab)
}

test "a note is taken back a press at a time, and the pencil stays on" {
  tab = open_tab("/")
  toggle_pencil(tab)
  choose(tab, "Mabel")
  for _ in 0..3 { tab.click(guess("egg")) }
  for state in ["lacks", "has", "blank"] {
    undo(tab)
    expect tab.name_of(guess("egg")) == "Note on an egg for a gauge: {state}"
    expect tab.attribute("Pencil", "aria-pressed") == "true"
  }
}

test "a cross that took a cable out is taken back whole, and the pencil stays off" {
  tab = open_tab("/")
  link(tab, "Gus", "Lug")
  cross_out(tab, "Gus", ["Lug"])
  expect has_only_dots_cables(tab) and crossed_out(tab) == ["Lug"]
  undo(tab)
  expect has_cable(tab, "Lug", "Gus") and crossed_out(tab) == []
  expect tab.attribute("Pencil", "aria-pressed") == "false"
}

test "a link that rubbed a cross out is taken back whole" {
  tab = open_tab("/")
  link(tab, "Gus", "Mabel")
  cross_out(tab, "Gus", ["Ada"])
  tab.drag("Gus", "Ada")
  expect has_cable(tab, "Ada", "Gus") and crossed_out(tab) == []
  undo(tab)
  expect has_cable(tab, "Mabel", "Gus") and crossed_out(tab) == ["Ada"]
}

test "a press that changed nothing isn't a move" {
  tab = open_tab("/")
  cross_out(tab, "Gus", ["Lug", "Ada", "Mabel"])
  for _ in 0..2 { tab.press("b") }
  expect has_cable(tab, "Mabel", "Gus")
  undo(tab)
  expect has_only_dots_cables(tab) and crossed_out(tab) == ["Lug", "Ada"]
  undo(tab)
  expect crossed_out(tab) == ["Lug"]
}

test "a move that has been taken back is never done again" {
  tab = open_tab("/")
  link(tab, "Jinx", "Lug")
  link(tab, "Fizz", "Ada")
  undo(tab)
  link(tab, "Clank", "Lug")
  for _ in 0..2 { undo(tab) }
  expect has_only_dots_cables(tab) and on_workbench(tab) == "Jinx" and is_dimmed(tab)
}

test "Undo reaches into an older save, after a reload and from another tab, in its own case alone" {
  tab = open_with_save(
    `{"latest":1,"moves":[[1,[{"link":[6,1]},{"link":[6,2]}]],[2,[{"note":{"has":[0,"egg"]}}]]]}`
  )
  expect has_cable(tab, "Mabel", "Gus")
  undo(tab)
  tab.reload()
  expect has_cable(tab, "Lug", "Gus")
  other = open_tab("/")
  undo(other)
  expect has_only_dots_cables(tab) and has_only_dots_cables(other)
  tab.press("u")
  tab.visit("/?case=2")
  expect tab.texts(css("#robot-0 .entry"))[1]
    == "chest? In pencil: noted as having an egg for a gauge"
}

test "Undo passes over an inspection, a hint, a trace and the notes on an opened hatch" {
  tab = open_tab("/")
  link(tab, "Jinx", "Lug")
  note(tab, ["Gus has egg"])
  inspect(tab, "Gus", "chest")
  tab.click("Trace an egg for a gauge")
  tab.click("Hint")
  undo(tab)
  expect has_only_dots_cables(tab) and on_workbench(tab) == "Jinx" and is_dimmed(tab)
  expect tab.is_visible("24 inspections left") and tab.count(css(".sketch")) == 0
}

test "Undo gives back neither a try nor a star, and U does nothing behind a verdict" {
  tab = open_tab("/")
  tab.click("Hint")
  link_everyone_rightly(tab)
  link(tab, "Ivy", "Fizz")
  present(tab)
  tab.press("u")
  tab.click("Back to the shelves")
  expect has_cable(tab, "Fizz", "Ivy")
  undo(tab)
  expect has_cable(tab, "Gus", "Ivy") and tab.texts(css(".present small")) == ["2 tries left"]
  present(tab)
  expect tab.texts(css(".verdict .is-earned")) == ["Within par"]
}

test "Undo passes over the notes that a verdict rubbed out, whose message stays until a cable moves" {
  set_time_limit(120s)
  tab = open_tab("/")
  link_everyone_rightly(tab)
  link(tab, "Ivy", "Fizz")
  note(tab, ["Ivy has wires", "Ivy has egg", "Fizz has candle"])
  present(tab)
  message =
    "2 notes were wrong. Fizz doesn’t have a candle for a bulb. Ivy doesn’t have crossed wires."
  expect tab.texts(css(".verdict .corrections")) == [message]
  tab.click("Back to the shelves")
  expect tab.count(css(".tag .sketch")) == 1

  tab.press("u")
  expect tab.count(css(".sketch")) == 0 and has_cable(tab, "Fizz", "Ivy")
  expect tab.texts(css(".corrections")) == [message]
  tab.press("u")
  expect has_cable(tab, "Gus", "Ivy") and tab.count(css(".corrections")) == 0
  expect tab.texts(css(".present small")) == ["2 tries left"]
}

test "a closed case can't be reopened, and practice takes back only its own moves" {
  tab = open_tab("/")
  link(tab, "Gus", "Mabel")
  give_up(tab)
  save = tab.stored(:local, "casebook")
  tab.press("u")
  expect tab.stored(:local, "casebook") == save
  start_over(tab)
  expect is_dimmed(tab)
  link(tab, "Gus", "Lug")
  undo(tab)
  expect has_only_dots_cables(tab) and is_dimmed(tab)
}

test "a tab that missed another's move takes that one back, and shows its robot" {
  tab = open_tab("/")
  link(tab, "Gus", "Mabel")
  tab.store(:local, "casebook", save_of([:link(6, 2), :link(4, 1)]), is_heard: false)
  undo(tab)
  expect on_workbench(tab) == "Jinx" and has_cable(tab, "Mabel", "Gus")
  expect tab.count(css(".cable")) == 4
}

test "Undo works on moves that are waiting for room to be saved" {
  tab = open_with_save(`{"moves":[[1,[{"link":[6,2]}]],[2,["dance"]]]}`)
  tab.set_storage_full(true)
  link(tab, "Gus", "Lug")
  undo(tab)
  expect has_cable(tab, "Mabel", "Gus")
  tab.set_storage_full(false)
  undo(tab)
  tab.reload()
  expect has_only_dots_cables(tab) and is_dimmed(tab)
}

test "the rules and the list of keys mention Undo" {
  tab = open_tab("/")
  tab.click("How to play")
  expect tab.has_text(css(".help ul"), "Press Undo, or U, to take back your last change")
  tab.click("Keys")
  expect tab.texts(css(".help dl > :last-child")) == ["Undo a change to a cable or a note U"]
}

test "holding U down takes back one move" {
  tab = open_tab("/")
  for builder in ["Mabel", "Lug"] { link(tab, "Gus", builder) }
  tab.key_down("u")
  tab.key_repeat("u")
  tab.key_up("u")
  expect has_cable(tab, "Mabel", "Gus")
}

test "the keys go on working when Undo takes the focused button away, or is dimmed" {
  set_time_limit(120s)
  tab = open_tab("/")
  tab.resize(1280, 620)
  for name in ["Jinx", "Fizz", "Gus"] { link(tab, name, "Lug") }
  tab.focus(suspect("Ada"))
  for _ in 0..2 { tab.press("u") }
  tab.press_in("Undo", "enter")
  expect has_only_dots_cables(tab) and is_dimmed(tab) and tab.is_focused("Undo")
  tab.press("b")
  expect has_cable(tab, "Lug", "Jinx")
}
