import test_tabs { css, open_tab }
import ../player { inspect, link, lose, note }

with test_tabs

test "an inspection names each wrong note behind its hatch, and is quiet about right ones" {
  tab = open_tab("/")
  note(tab, ["Ivy lacks spoon", "Ivy has egg", "Ivy has duck", "Ivy lacks candle", "Ivy has sock"])
  inspect(tab, "Ivy", "head")
  expect tab.count(css(".corrections")) == 0 and tab.count(css(".tag .sketch")) == 4
  inspect(tab, "Ivy", "chest")
  expect tab.texts(css(".is-answer .corrections"))
    == ["2 notes were wrong. Ivy has a spoon for a gear. Ivy doesn’t have a duck for a pump."]
  expect tab.count(css(".tag .sketch")) == 1
  link(tab, "Ivy", "Gus")
  expect tab.count(css(".corrections")) == 0
}

test "the verdict that loses a case still names the wrong notes" {
  set_time_limit(120s)
  tab = open_tab("/")
  note(tab, ["Clank lacks potato"])
  lose(tab)
  expect tab.is_visible("That was your last try.")
  expect tab.texts(css(".verdict .corrections"))
    == ["A note was wrong. Clank has a potato for a battery."]
}
