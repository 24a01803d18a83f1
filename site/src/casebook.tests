import test_tabs { css, open_blank_tab, open_tab }
import ./player { give_up, has_cable, inspect, link, link_everyone_rightly, present }

with test_tabs

test "a reload keeps the tree, and doesn't refund an inspection" {
  tab = open_tab("/")
  inspect(tab, "Gus", "chest")
  link(tab, "Gus", "Mabel")
  tab.reload()
  expect tab.is_visible("24 inspections left") and has_cable(tab, "Mabel", "Gus")
}

test "each case keeps its own moves, and the page opens at the latest one" {
  tab = open_tab("/")
  give_up(tab)
  tab.click("Next case")
  expect tab.is_visible("Case 2") and tab.is_visible("0 spent, par 18")
  inspect(tab, "Gus", "head")
  tab.back()
  expect tab.is_visible("The inventor builds Dot")
  tab.visit("/")
  expect tab.address() == "/?case=2" and tab.is_visible("1 spent, par 18")
}

test "a closed case can be started over" {
  tab = open_tab("/")
  inspect(tab, "Gus", "chest")
  give_up(tab)
  tab.click("Start over")
  tab.click("Shut the hatches")
  expect tab.is_visible("25 inspections left")
}

test "starting over needs a yes, and leaves another case's moves alone" {
  is_sure = each(false, true)
  tab = open_tab("/")
  inspect(tab, "Gus", "chest")
  tab.click("Next case")
  give_up(tab)
  tab.click("Start over")
  tab.click(if is_sure { "Shut the hatches" } else { "Cancel" })
  expect tab.is_visible("0 spent, par 18") == is_sure
  tab.visit("/?case=1")
  expect tab.is_visible("1 spent, par 19")
}

test "a reload gives back neither a try nor the star for taking no hints" {
  tab = open_tab("/")
  tab.click("Hint")
  link_everyone_rightly(tab)
  link(tab, "Ivy", "Fizz")
  present(tab)
  tab.reload()
  expect tab.texts(css(".present small")) == ["2 tries left"]
  link(tab, "Ivy", "Gus")
  present(tab)
  expect tab.texts(css(".verdict .is-earned")) == ["Within par"]
}

test "two tabs share one case's inspections, and neither changes the other's case" {
  (one, other) = (open_tab("/"), open_tab("/"))
  inspect(one, "Gus", "chest")
  inspect(other, "Ivy", "chest")
  expect one.is_visible("23 inspections left") and other.is_visible("23 inspections left")
  other.click("Next case")
  inspect(other, "Ivy", "chest")
  expect one.is_visible("Case 1") and one.is_visible("2 spent, par 19")
}

test "going back while a question is open doesn't give up the wrong case" {
  tab = open_tab("/")
  tab.click("Next case")
  tab.click("Give up")
  tab.back()
  if tab.is_visible("Show me") { tab.click("Show me") }
  expect tab.is_visible("Case 1") and tab.is_visible("25 inspections left")
}

test "a bad address or a damaged save gives a fresh first case" {
  tab = open_blank_tab()
  impossible = `{"latest":1,"moves":[[1,[{"link":[99,0]},{"unlink":99},"present"]]]}`
  tab.store(:local, "casebook", each("\{oops", impossible))
  tab.visit(each("/?case=0", "/?case=spoon"))
  expect tab.is_visible("Case 1") and tab.is_visible("25 inspections left")
}

test "there's no case before the first or after the last, and such an address opens the latest" {
  tab = open_tab("/")
  expect tab.is_visible("Next case") and not tab.is_visible("Previous case")
  tab.visit("/?case=999999")
  expect tab.is_visible("Previous case") and not tab.is_visible("Next case")
  tab.click("Previous case")
  tab.press("1")
  tab.visit("/?case=1000000")
  expect tab.address() == "/?case=999998"
  expect tab.is_visible("Case 999998") and tab.is_visible("1 spent, par 21")
}

type Gesture = press | drag | giving_up | starting_over

test "nothing that's begun in one case can be finished in another" {
  set_time_limit(120s)
  gesture = each(Gesture.all)
  tab = open_tab("/")
  if gesture == :starting_over { give_up(tab) }
  tab.click("Next case")
  if gesture == :starting_over { give_up(tab) }
  save = tab.stored(:local, "casebook")

  match gesture {
    :press | :drag => {
      tab.point_at(css("#robot-6"), 30.0, 50.0)
      tab.pointer_down()
      if gesture == :drag { tab.point_at(css("#robot-6"), 30.0, 30.0) }
      tab.back()
      for name in ["Lug", "Mabel"] { tab.point_at(name, 30.0, 50.0) }
      tab.pointer_up()
    }
    :giving_up | :starting_over => {
      tab.click(if gesture == :giving_up { "Give up" } else { "Start over" })
      expect tab.count(css("dialog")) == 1
      tab.back()
    }
  }

  expect tab.is_visible("Case 1") and tab.count(css(".carried, dialog")) == 0
  expect tab.stored(:local, "casebook") == save
}
