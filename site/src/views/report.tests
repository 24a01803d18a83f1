import test_tabs { BrowserTab, css, open_tab }
import ../player {
  choose, cross_out, give_up, has_cable, inspect, link, link_everyone_rightly, note, present,
  start_over,
}
import ../saves { open_after, open_with_save }

with test_tabs

fn read_marking(tab: BrowserTab) -> List<Text> {
  tab.click("How did I do?")
  lines = tab.texts(css(".report :is(h3, li)"))
  tab.click("Back to the history")
  lines
}

test "a right tree with a dotted cable earns three stars, and its wrong note is marked" {
  tab = open_tab("/")
  inspect(tab, "Gus", "chest")
  note(tab, ["Ivy lacks spoon", "Ivy has egg"])
  link_everyone_rightly(tab)
  expect tab.name_of(css(".is-doubted")) == "Gus built Ivy"
  present(tab)
  expect tab.count(css(".verdict .is-earned")) == 3
  tab.click("Watch the sorry history")
  expect read_marking(tab)
    == ["13 of 13 cables right, 0 missing", "1 of 2 notes wrong", "Ivy has a spoon for a gear."]
}

test "giving up is marked too, and practice is marked by itself" {
  set_time_limit(120s)
  tab = open_tab("/")
  for name in ["Gus", "Jinx"] { link(tab, name, "Lug") }
  cross_out(tab, "Ivy", ["Gus", "Jinx"])
  note(tab, ["Dot has banana", "Hob has duck"])
  give_up(tab)
  expect read_marking(tab) == [
    "4 of 13 cables right, 8 missing",
    "Mabel built Gus, and Lug didn’t: Lug has a pickle for a fuse, which Gus lacks.",
    "2 of 4 notes wrong",
    "Gus did build Ivy.",
    "Hob doesn’t have a duck for a pump.",
  ]

  start_over(tab)
  choose(tab, "Ivy")
  expect tab.count(css(".sketch, .cross")) == 0 and not tab.is_visible("How did I do?")
  give_up(tab)
  expect read_marking(tab) == ["3 of 13 cables right, 10 missing", "No notes to mark"]
}

test "a lost case has each wrong cable marked, and only the notes that were left" {
  tab = open_after([
    :note(:lacks(5, :potato)), :note(:lacks(13, :duck)),
    :link(4, 1), :link(5, 1), :link(6, 2), :link(7, 2), :link(9, 5), :link(10, 5), :link(11, 8),
    :link(12, 9), :link(13, 9),
    :link(8, 4), :present, :link(8, 7), :present, :link(8, 5), :present,
  ])
  expect read_marking(tab) == [
    "11 of 13 cables right, 0 missing",
    "Gus built Ivy, and Clank didn’t: Clank has a potato for a battery, which Ivy lacks.",
    "Nub built Hob, and Edna didn’t: Edna has a daisy for a fan, which Hob lacks.",
    "0 of 1 note wrong",
  ]
}

test "a save from before the pencil opens as it was left, and its closed case is marked" {
  tab = open_with_save(
    `{"latest":1,"moves":[[1,[{"inspect":{"robot":6,"hatch":"chest"}},{"link":[6,2]}]],[12,["give_up"]]]}`
  )
  expect tab.is_visible("1 spent, par 19") and has_cable(tab, "Mabel", "Gus")
  expect tab.count(css(".sketch, .cross")) == 0
  tab.visit("/?case=12")
  expect read_marking(tab) == ["2 of 13 cables right, 11 missing", "No notes to mark"]
}
