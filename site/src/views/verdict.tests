import test_tabs { css, open_tab }
import ../player { inspect, link, link_everyone_rightly, lose, present }

with test_tabs

test "a tree can't be presented until it's whole, and the right one wins its stars" {
  tab = open_tab("/")
  expect tab.is_disabled(css(".present"))
  expect tab.texts(css(".present small")) == ["10 still to link"]
  inspect(tab, "Lug", "chest")
  tab.click("Hint")
  link_everyone_rightly(tab)
  present(tab)
  expect tab.texts(css(".verdict p")) == ["You traced it in 1 inspection, and par is 19."]
  expect tab.texts(css(".verdict .is-earned")) == ["Right first time", "Within par"]
}

test "a wrong tree is answered with a flaw, which is shown and stays on the tags" {
  tab = open_tab("/")
  link_everyone_rightly(tab)
  link(tab, "Ivy", "Fizz")
  link(tab, "Hob", "Edna")
  present(tab)
  expect tab.texts(css(".verdict p")) == [
    "Fizz can’t have built Ivy: Fizz has crossed wires, and Ivy doesn’t.",
    "Both hatches stay open, and you have 2 tries left.",
  ]
  expect tab.texts(css("figure:has([data-shows=crossed])")) == ["Fizz’s head"]
  expect tab.texts(css("figure:has([data-shows=wires])")) == ["Ivy’s head"]

  tab.click("Back to the shelves")
  expect tab.name_of(css(".is-contradicted")) == "Fizz built Ivy"
  expect tab.texts(css(".bench h2")) == ["Ivy"] and tab.is_visible("25 inspections left")

  present(tab)
  expect tab.is_visible("You’d already seen that, so it hasn’t cost you a try.")
  tab.press("escape")
  expect tab.texts(css(".present small")) == ["2 tries left"]

  link(tab, "Ivy", "Gus")
  link(tab, "Hob", "Nub")
  present(tab)
  expect tab.texts(css(".verdict .is-earned")) == ["Within par", "No hints"]
}

test "the third wrong tree is answered too, and ends the case" {
  tab = open_tab("/")
  lose(tab)
  expect tab.texts(css(".verdict p")) == [
    "Clank can’t have built Ivy: Clank has a potato for a battery, and Ivy doesn’t.",
    "That was your last try.",
  ]
  tab.click("Watch the sorry history")
  expect tab.is_visible("The inventor builds Dot") and tab.count(css(".is-earned")) == 0
}
