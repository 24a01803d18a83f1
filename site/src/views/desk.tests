import test_tabs { BrowserTab, css, open_tab }
import ../player {
  choose, guess_wrongly, has_cable, inspect, link, link_everyone_rightly, present,
  squander_inspections, suspect,
}

with test_tabs

fn advice(tab: BrowserTab) -> List<Text> { tab.texts(css(".advice > *")) }

test "a hint points at a hatch and says why, and spends nothing" {
  tab = open_tab("/")
  inspect(tab, "Lug", "chest")
  inspect(tab, "Mabel", "chest")
  tab.click("Hint")
  tab.click("Hint")
  expect advice(tab) == [
    "Try Jinx’s chest.",
    "Lug has a pickle for a fuse, and Mabel doesn’t. See whether Jinx does.",
  ]
  expect tab.name_of(css(".is-hinted")) == "Open Jinx’s chest"
  expect tab.is_visible("23 inspections left")

  tab.click(css(".is-hinted"))
  expect tab.count(css(".is-hinted")) == 0 and advice(tab)[0].starts_with("10 robots need")
}

test "with no inspections left, the hints give what can be worked out and then admit defeat" {
  set_time_limit(120s)
  tab = open_tab("/")
  squander_inspections(tab)
  tab.click("Hint")
  expect advice(tab) == [
    "Only Lug can have built Jinx.",
    "Mabel has an egg for a gauge, and Jinx doesn’t.",
    "Ada has a duck for a pump, and Jinx doesn’t.",
  ]
  link(tab, "Jinx", "Lug")
  tab.click("Hint")
  expect advice(tab)[0] == "Time for your best guess."
}

test "the hint says to present a tree only once it's right, and the evidence bears it out" {
  set_time_limit(120s)
  tab = open_tab("/")
  link_everyone_rightly(tab)
  for _ in 0..19 {
    tab.click("Hint")
    tab.click(css(".is-hinted"))
  }

  link(tab, "Hob", "Edna")
  tab.click("Hint")
  expect advice(tab)[0] == "Only Nub can have built Hob." and has_cable(tab, "Edna", "Hob")
  link(tab, "Hob", "Nub")
  tab.click("Hint")
  expect advice(tab) == ["Present your tree.", "What you’ve seen bears out every cable."]
  present(tab)
  expect tab.texts(css(".verdict p")) == ["You traced it in 19 inspections, and par is 19."]
}

// There are no inspections left, and every cable but Ivy's is right.
fn open_with_only_guesses_left() -> BrowserTab {
  tab = open_tab("/")
  squander_inspections(tab)
  link_everyone_rightly(tab)
  guess_wrongly(tab, "Jinx")
  tab
}

test "the hint points out a striped cable before it asks for a guess" {
  set_time_limit(120s)
  tab = open_with_only_guesses_left()
  choose(tab, "Dot")
  tab.click("Hint")
  expect advice(tab)
    == ["Try another builder for Ivy.", "Its cable is striped because the evidence is against it."]
  expect tab.texts(css(".contradiction"))
    == ["Jinx can’t have built Ivy: Jinx has a sock for a filter, and Ivy doesn’t."]
}

test "the hint offers a fresh clue for a wrong tree, except on the last try" {
  set_time_limit(120s)
  tab = open_with_only_guesses_left()
  link(tab, "Ivy", "Clank")
  tab.click("Hint")
  expect advice(tab)[1]
    == "There are no inspections left, but a wrong tree is answered with a fresh clue."

  guess_wrongly(tab, "Fizz")
  link(tab, "Ivy", "Clank")
  tab.click("Hint")
  expect advice(tab)
    == ["Time for your best guess.", "There are no inspections left, and this is your last try."]
}

// Follows the hints to the end of a case, and returns all that each one about a link said.
fn follow_hints(tab: BrowserTab) -> List<List<Text>> {
  var said = List<List<Text>>()
  loop {
    tab.click("Hint")
    lines = advice(tab)
    match lines[0].words().list()[..] {
      ["Try", ..] => tab.click(css(".is-hinted"))
      ["Only", builder, ..] => {
        said.push(lines)
        tab.click(suspect(builder))
      }
      else => return said
    }
  }
}

test "in case 6, Clank is ruled out by the hanger, and not by what follows from ruling him out" {
  set_time_limit(120s)
  tab = open_tab("/?case=6")
  said = follow_hints(tab)
  expect tab.texts(css(".par"))[0].starts_with("18 spent")
  for name in ["Dot", "Mabel", "Ivy"] {
    lines = said.first_where(it => it[0] == "Only Jinx can have built {name}.") else panic("{name}")
    expect lines.has("{name} inherited a hanger for an aerial, which Clank can’t have.")
    expect not lines.any(line => line.contains("teapot"))
  }
}

test "in case 1, Ada is ruled out by the pickle alone, and Mabel by what's on the tags" {
  set_time_limit(120s)
  tab = open_tab("/")
  expect follow_hints(tab).has([
    "Only Lug can have built Clank.",
    "Mabel has an egg for a gauge, and Clank doesn’t.",
    "Clank inherited a pickle for a fuse, which Ada can’t have.",
  ])
  present(tab)
  expect tab.texts(css(".verdict p")) == ["You traced it in 19 inspections, and par is 19."]
}

test "in case 12, the hints give each kind of alibi, in the order that the suspects were built" {
  set_time_limit(120s)
  tab = open_tab("/?case=12")
  said = follow_hints(tab)
  expect tab.is_visible("24 spent, par 24")
  expect said[0] == [
    "Only Hob can have built Boris.",
    "Jinx lacks two of Boris’s flaws: a daisy for a fan and a carrot for a bolt.",
  ]
  expect said.has([
    "Only Boris can have built Fizz.",
    "Dot has a duck for a pump, and Fizz doesn’t.",
    "Fizz inherited a carrot for a bolt, which Ada doesn’t have.",
    "Ivy has a teapot for a boiler, and Fizz doesn’t.",
  ])
}

test "the workbench and the advice say what's given, and what's left to do" {
  set_time_limit(120s)
  tab = open_tab("/")
  expect tab.is_visible("Only Dot can have built Lug, so that cable is already in.")
  expect advice(tab)[0].starts_with("Start by opening a hatch.")
  choose(tab, "Dot")
  expect tab.is_visible("The inventor built Dot, and then went out for five minutes.")
  link_everyone_rightly(tab)
  expect advice(tab) == ["Every robot has a builder. Present the tree when you’re sure of it."]
  inspect(tab, "Hob", "head")
  tab.click("Built by Nub")
  expect advice(tab)[0].starts_with("1 robot needs a builder.")
  expect tab.texts(css(".present small")) == ["1 still to link"]
}
