import test_tabs { BrowserTab, css, open_tab, wait }
import ../player { give_up, has_cable, link, link_everyone_rightly, present }

with test_tabs

fn heading(tab: BrowserTab) -> Text { tab.texts(css(".caption h2"))[0] }

test "a solved case plays its whole history, and stops at the end" {
  set_time_limit(120s)
  tab = open_tab("/")
  link_everyone_rightly(tab)
  present(tab)
  tab.click("Watch the sorry history")
  var headings = List<Text>()
  wait(1s)
  for _ in 0..16 {
    headings.push(heading(tab).replace(" builds ", ">"))
    wait(8s)
  }

  expect headings == [
    "The inventor>Dot", "Dot>Lug", "Dot>Mabel", "Dot>Ada", "Lug>Jinx", "Lug>Clank", "Mabel>Gus",
    "Mabel>Fizz", "Gus>Ivy", "Clank>Edna", "Clank>Nub", "Ivy>Boris", "Edna>Klaus", "Nub>Hob",
    "The inventor comes back", "The inventor comes back",
  ]
  expect tab.count(css(".cable")) == 13 and tab.is_disabled("Next scene")
  tab.click("Replay")
  wait(9s)
  expect heading(tab) == "Dot builds Lug"
}

test "giving up shows the true tree and not the player's, and any scene can be picked from it" {
  tab = open_tab("/")
  link(tab, "Ivy", "Jinx")
  give_up(tab)
  tab.click("Ivy, the first with a carrot for a bolt")
  expect has_cable(tab, "Gus", "Ivy") and not has_cable(tab, "Jinx", "Ivy")
  expect tab.texts(css(".pedigree button:has([data-shows=carrot])")) == ["Ivy"]
  expect tab.is_visible("It faithfully copies 3 flaws, and adds a carrot for a bolt.")
}

test "someone who thinks better of giving up is shown nothing" {
  tab = open_tab("/")
  tab.click("Give up")
  tab.click("Keep going")
  expect tab.count(css(".theater")) == 0 and tab.is_visible("Hint")
}

test "a paused history waits, and can be stepped through" {
  tab = open_tab("/")
  give_up(tab)
  tab.click("Pause")
  expect tab.is_disabled("Previous scene")
  tab.click("Next scene")
  tab.click("Next scene")
  tab.click("Previous scene")
  wait(1m)
  expect heading(tab) == "Dot builds Lug"
  tab.click("Play")
  wait(3s)
  expect heading(tab) == "Dot builds Mabel"
}
