import test_tabs { BrowserTab, css, open_tab }
import ../player { has_cable, inspect, link, link_everyone_rightly, present, squander_inspections }

with test_tabs

fn advice(tab: BrowserTab) -> List<Text> { tab.texts(css(".advice > *")) }

test "a hint points at a hatch and says why, and spends nothing" {
  tab = open_tab("/")
  inspect(tab, "Lug", "chest")
  inspect(tab, "Mabel", "chest")
  tab.click("Hint")
  tab.click("Hint")
  expect advice(tab) == [
    "Try Jinx’s chest.",
    "Lug has a pickle for a fuse, and Mabel doesn’t. See whether Jinx does.",
  ]
  expect tab.name_of(css(".is-hinted")) == "Open Jinx’s chest"
  expect tab.is_visible("23 inspections left")

  tab.click(css(".is-hinted"))
  expect tab.count(css(".is-hinted")) == 0 and advice(tab)[0].starts_with("10 robots need")
}

test "with no inspections left, the hints give what can be worked out and then admit defeat" {
  set_time_limit(120s)
  tab = open_tab("/")
  squander_inspections(tab)
  tab.click("Hint")
  expect advice(tab) == [
    "Only Lug can have built Jinx.",
    "Mabel has an egg for a gauge, and Jinx doesn’t.",
    "Ada has a duck for a pump, and Jinx doesn’t.",
  ]
  link(tab, "Jinx", "Lug")
  tab.click("Hint")
  expect advice(tab)[0] == "Time for your best guess."
}

test "the hint says to present a tree only once it's right, and the evidence bears it out" {
  set_time_limit(120s)
  tab = open_tab("/")
  link_everyone_rightly(tab)
  for _ in 0..19 {
    tab.click("Hint")
    tab.click(css(".is-hinted"))
  }

  link(tab, "Hob", "Edna")
  tab.click("Hint")
  expect advice(tab)[0] == "Only Nub can have built Hob." and has_cable(tab, "Edna", "Hob")
  link(tab, "Hob", "Nub")
  tab.click("Hint")
  expect advice(tab) == ["Present your tree.", "What you’ve seen bears out every cable."]
  present(tab)
  expect tab.texts(css(".verdict p")) == ["You traced it in 19 inspections, and par is 19."]
}
