import test_tabs { BrowserTab, css, open_tab, wait }
import ../player { give_up }

with test_tabs

fn flaws_in(tab: BrowserTab, place: Str) -> List<Flaw> {
  Flaw.all.filter(flaw => tab.count(css("{place} [data-shows={flaw.label}]")) == 1)
}

test "a scene shows the builder passing on its flaws, and then adding one" {
  tab = open_tab("/")
  give_up(tab)
  tab.click("Gus, the first with a spoon for a gear")
  expect tab.count(css(".builder [data-actor=mabel], .copy [data-actor=gus]")) == 2
  expect flaws_in(tab, ".kept") == [:egg, :banana]
    and flaws_in(tab, ".passed-on") == [:egg, :banana]
  expect tab.count(css(".speech, .added")) == 0

  wait(3s)
  expect flaws_in(tab, ".substitute") == [:spoon]
    and tab.count(css(".discarded [data-shows=gear]")) == 1
  wait(3s)
  expect tab.texts(css(".speech")) == ["It goes round, doesn’t it?", "I feel something stirring."]
  expect flaws_in(tab, ".added") == [:spoon]
}

test "the inventor opens the show, and comes back to all fourteen" {
  tab = open_tab("/")
  give_up(tab)
  expect tab.count(css(".builder .inventor")) == 1 and tab.count(css(".kept")) == 0
  tab.click("Hob, the first with a cookie for a chip")
  tab.click("Next scene")
  expect tab.count(css(".inventor")) == 1 and tab.count(css("[data-actor]")) == 14
}
