import test_tabs { BrowserTab, css, open_tab }
import ../player {
  give_up, guess_wrongly, has_cable, is_practice, link, link_everyone_rightly, lose, present, solve,
  start_over,
}
import ../saves { open_with_save }

with test_tabs

fn stars_shown(tab: BrowserTab) -> List<Text> {
  titles = tab.texts(css(".stars .is-earned"))
  expect tab.name_of(css(".stars")) == "{titles.size} of 3 stars"
  titles
}

test "an answer that's copied from the history wins no stars" {
  set_time_limit(120s)
  tab = open_tab("/")
  link_everyone_rightly(tab)
  link(tab, "Ivy", "Fizz")
  present(tab)
  tab.click("Back to the shelves")
  give_up(tab)
  start_over(tab)
  expect is_practice(tab) and tab.is_visible("25 inspections left")
  tab.reload()
  expect is_practice(tab) and tab.is_visible("25 inspections left")

  solve(tab)
  expect tab.texts(css(".verdict :is(h2, p)")) == [
    "That’s the family!",
    "You traced it in 0 inspections, and par is 19.",
    "This was practice, so these are the stars from your first attempt.",
  ]
  expect stars_shown(tab) == []
  tab.click("Watch the sorry history")
  expect stars_shown(tab) == []
}

test "practice neither loses a star nor adds one" {
  set_time_limit(120s)
  tab = open_tab("/")
  tab.click("Hint")
  solve(tab)
  expect stars_shown(tab) == ["Right first time", "Within par"]
  tab.click("Watch the sorry history")
  start_over(tab)
  give_up(tab)
  expect stars_shown(tab) == ["Right first time", "Within par"]
  start_over(tab)
  solve(tab)
  expect stars_shown(tab) == ["Right first time", "Within par"]
  tab.click("Watch the sorry history")
  tab.click("Next case")
  expect tab.is_visible("Case 2") and not is_practice(tab)
}

test "starting over in two tabs is practice in both" {
  set_time_limit(120s)
  tabs = [open_tab("/"), open_tab("/")]
  give_up(tabs[0])
  for tab in tabs { tab.click("Start over") }
  for tab in tabs {
    tab.click("Shut the hatches")
    solve(tab)
  }

  for tab in tabs { expect is_practice(tab) and stars_shown(tab) == [] }
}

test "in a save from before there was practice, each case's moves are its first attempt" {
  set_time_limit(120s)
  tab = open_with_save(
    `{"latest":1,"moves":[[1,[{"inspect":{"robot":6,"hatch":"chest"}},{"link":[6,2]}]],[12,["give_up"]]]}`
  )
  expect tab.is_visible("1 spent, par 19") and has_cable(tab, "Mabel", "Gus")
  expect not is_practice(tab)
  link(tab, "Gus", "Lug")  // Otherwise `solve` would take the right cable out again.
  solve(tab)
  expect stars_shown(tab) == ["Right first time", "Within par", "No hints"]

  tab.visit("/?case=12")
  expect tab.is_visible("The inventor builds Clank") and not is_practice(tab)
  start_over(tab)
  expect is_practice(tab) and tab.is_visible("0 spent, par 24")
}

test "the questions say what will become of the stars" {
  tab = open_tab("/")
  tab.click("Give up")
  expect tab.is_visible("You’ll see what really happened, and earn no stars.")
  tab.click("Show me")
  tab.click("Start over")
  expect tab.has_text(css("dialog"), "This begins practice.")
  tab.click("Shut the hatches")
  tab.click("Give up")
  expect tab.is_visible("You’ll see what really happened, and your stars won’t change.")
}

test "giving up in one tab, just after the case was solved in another, loses nothing" {
  set_time_limit(120s)
  (one, other) = (open_tab("/"), open_tab("/"))
  other.click("Give up")
  solve(one)
  other.click("Show me")
  for tab in [one, other] { expect stars_shown(tab).size == 3 }
}

test "a bad move in practice leaves the stars alone" {
  set_time_limit(120s)
  tab = open_tab("/")
  close_case(tab, :hinted)
  start_over(tab)
  give_up(tab)
  save = tab.stored(:local, "casebook") else panic("nothing was saved")
  tab.store(:local, "casebook", save.replace("give_up", "dance"))
  tab.reload()
  expect is_practice(tab) and tab.count(css(".save-notice")) == 1
  solve(tab)
  expect stars_shown(tab) == stars_for(:hinted)
}

type Ending = perfect | hinted | second_try | lost | given_up

fn stars_for(ending: Ending) -> List<Text> {
  match ending {
    :perfect => ["Right first time", "Within par", "No hints"]
    :hinted => ["Right first time", "Within par"]
    :second_try => ["Within par", "No hints"]
    :lost | :given_up => []
  }
}

fn close_case(tab: BrowserTab, ending: Ending) {
  match ending {
    :perfect => solve(tab)
    :hinted => {
      tab.click("Hint")
      solve(tab)
    }
    :second_try => {
      link_everyone_rightly(tab)
      guess_wrongly(tab, "Fizz")
      link(tab, "Ivy", "Gus")
      present(tab)
    }
    :lost => lose(tab)
    :given_up => return give_up(tab)
  }

  tab.click("Watch the sorry history")
}

test "however a case first closes, those are its stars, whatever is played later in any tab" {
  set_time_limit(240s)
  first = each(Ending.all)
  tabs = [open_tab("/"), open_tab("/")]
  close_case(tabs[0], first)
  for tab in tabs { expect stars_shown(tab) == stars_for(first) }
  for round, later in Ending.all {
    start_over(tabs[round % 2])
    tabs[round % 2].reload()
    close_case(tabs[1 - round % 2], later)
    for tab in tabs { expect stars_shown(tab) == stars_for(first) }
  }
}
