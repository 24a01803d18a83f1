import test_tabs { BrowserTab, css, open_tab, role }
import ../player {
  choose, cross_out, crossed_out, has_cable, inspect, link, link_everyone_rightly, note, present,
  suspect, toggle_pencil,
}
import ../saves { save_of }

with test_tabs

test "a builder can be chosen, changed and taken away again" {
  tab = open_tab("/")
  expect tab.count(css(".cable")) == 3 and has_cable(tab, "Dot", "Ada")
  link(tab, "Ivy", "Gus")
  expect tab.texts(css(".choices button")) == ["Jinx", "Clank", "Gus", "Fizz"]
  expect has_cable(tab, "Gus", "Ivy") and tab.count(css(".loose")) == 9
  tab.click("Built by Fizz")
  expect has_cable(tab, "Fizz", "Ivy") and not has_cable(tab, "Gus", "Ivy")
  tab.click("Built by Fizz")
  expect tab.count(css(".cable")) == 3 and tab.count(css(".loose")) == 10
}

test "robots change places to untangle their cables, which follow them" {
  tab = open_tab("/")
  link(tab, "Jinx", "Mabel")
  cable = css("[aria-label='Mabel built Jinx'] .core")
  expect tab.attribute(cable, "d") == "M50 0 C50 85 12.5 15 12.5 100"
  link(tab, "Fizz", "Lug")
  expect tab.attribute(cable, "d") == "M50 0 C50 85 87.5 15 87.5 100"
  expect (tab.attribute("Jinx", "style") else "").contains("87.5%")
}

test "a wrong cable is only marked once the player has seen why it's wrong" {
  tab = open_tab("/")
  link(tab, "Jinx", "Mabel")
  inspect(tab, "Mabel", "chest")
  expect tab.count(css(".is-contradicted")) == 0
  inspect(tab, "Jinx", "chest")
  expect tab.name_of(css(".is-contradicted")) == "Mabel built Jinx"
  expect tab.texts(css(".contradiction"))
    == ["Mabel can’t have built Jinx: Mabel has an egg for a gauge, and Jinx doesn’t."]
}

test "every cable that's been contradicted is striped, until it's moved" {
  tab = open_tab("/")
  for (name, builder) in [("Ivy", "Fizz"), ("Nub", "Fizz"), ("Edna", "Fizz"), ("Hob", "Ivy")] {
    link(tab, name, builder)
  }

  for name in ["Fizz", "Ivy", "Nub"] { inspect(tab, name, "head") }
  for name in ["Ivy", "Hob"] { inspect(tab, name, "belly") }
  expect tab.count(css(".is-contradicted")) == 3
  for cable in ["Fizz built Ivy", "Fizz built Nub", "Ivy built Hob"] {
    expect tab.count(css(".is-contradicted[aria-label='{cable}']")) == 1
  }

  link(tab, "Ivy", "Gus")
  link(tab, "Nub", "Jinx")
  expect tab.name_of(css(".is-contradicted")) == "Ivy built Hob"
  expect tab.texts(css(".advice"))
    == ["Hob’s cable is striped because the evidence is against it. Try another builder."]
}

test "on the screen, the builders are offered in their shelf's order, whichever is the true one" {
  set_time_limit(120s)
  tab = open_tab("/")
  for name in ["Gus", "Jinx"] {
    choose(tab, name)
    for prefix in ["", "Built by "] {
      lefts = ["Lug", "Mabel", "Ada"].map(elder => tab.bounding_box("{prefix}{elder}").x)
      expect lefts[0] < lefts[1] < lefts[2]
    }
  }
}

test "any suspect but the last can be crossed out, B skips them, and a drag restores one" {
  set_time_limit(120s)
  tab = open_tab("/")
  link(tab, "Gus", "Lug")
  toggle_pencil(tab)
  tab.click(suspect("Lug"))
  expect crossed_out(tab) == ["Lug"] and tab.count(css(".cable")) == 3
  expect tab.name_of(suspect("Lug")) == "Built by Lug, crossed out in pencil"
  for name in ["Ada", "Mabel"] { tab.click(suspect(name)) }
  expect tab.is_visible("The last suspect can’t be crossed out.")
  expect crossed_out(tab) == ["Lug", "Ada"] and tab.count(css(".cable")) == 3
  choose(tab, "Fizz")
  expect crossed_out(tab) == []

  choose(tab, "Gus")
  for _ in 0..2 {
    tab.press("b")
    expect has_cable(tab, "Mabel", "Gus")
  }

  choose(tab, "Fizz")
  tab.point_at("Gus", 30.0, 50.0)
  tab.pointer_down()
  tab.point_at("Gus", 30.0, 30.0)
  tab.point_at("Ada", 30.0, 50.0)
  expect crossed_out(tab) == ["Lug", "Ada"]
  tab.pointer_up()
  expect has_cable(tab, "Ada", "Gus") and crossed_out(tab) == ["Lug"]
}

test "a cross is restored by the pencil, or by linking to its suspect" {
  tab = open_tab("/")
  cross_out(tab, "Ivy", ["Jinx", "Gus", "Fizz", "Jinx"])
  expect crossed_out(tab) == ["Gus", "Fizz"] and tab.count(css(".cable")) == 3
  tab.click(suspect("Gus"))
  expect crossed_out(tab) == ["Fizz"] and has_cable(tab, "Gus", "Ivy")
}

test "the refusal to cross out the last suspect goes at the next move" {
  tab = open_tab("/")
  cross_out(tab, "Gus", ["Lug", "Ada"])
  toggle_pencil(tab)
  tab.click(suspect("Mabel"))
  expect tab.count(css(".refusal")) == 1
  tab.click(suspect("Ada"))
  expect tab.count(css(".refusal")) == 0 and crossed_out(tab) == ["Lug"]
}

test "when two tabs each cross out one of the last two suspects, one is left" {
  tab = open_tab("/")
  cross_out(tab, "Gus", ["Lug"])
  toggle_pencil(tab)
  save = save_of([:note(:cross(6, 1)), :note(:cross(6, 3))])
  tab.store(:local, "casebook", save, is_heard: false)
  tab.click(suspect("Mabel"))
  expect crossed_out(tab) == ["Lug", "Ada"]
}

test "a cable that a note is against is dotted, until a finding stripes it" {
  tab = open_tab("/")
  inspect(tab, "Gus", "chest")
  note(tab, ["Edna lacks spoon", "Edna has duck"])
  link(tab, "Edna", "Gus")
  expect tab.name_of(css(".is-doubted")) == "Gus built Edna"
    and tab.count(css(".is-contradicted")) == 0
  expect tab.texts(css(".doubt, .contradiction"))
    == ["Dotted, going by your notes: Gus would have a spoon for a gear, and Edna wouldn’t."]

  inspect(tab, "Edna", "chest")
  expect tab.name_of(css(".is-contradicted")) == "Gus built Edna"
  expect tab.count(css(".is-doubted, .doubt, .sketch")) == 0
  expect tab.texts(css(".corrections"))
    == ["A note was wrong. Edna doesn’t have a duck for a pump."]
}

test "a dotted cable is judged like any other, and the verdict rubs out the notes that it checks" {
  tab = open_tab("/")
  note(tab, ["Fizz has wires", "Fizz has candle", "Ivy lacks wires"])
  link_everyone_rightly(tab)
  link(tab, "Ivy", "Fizz")
  expect tab.name_of(css(".is-doubted")) == "Fizz built Ivy"
  present(tab)
  expect tab.texts(css(".verdict p")) == [
    "Fizz can’t have built Ivy: Fizz has crossed wires, and Ivy doesn’t.",
    "Both hatches stay open, and you have 2 tries left.",
    "A note was wrong. Fizz doesn’t have a candle for a bulb.",
  ]
  tab.click("Back to the shelves")
  expect tab.is_visible("25 inspections left") and tab.count(css(".sketch, .is-doubted")) == 0
  expect tab.name_of(css(".is-contradicted")) == "Fizz built Ivy"
}
