// What a player does, for the page tests. Most play case 1, and so do the helpers here that name a
// robot. In that case, each robot added this:
//
//     Dot: banana (belly)
//       Lug: pickle (chest)
//         Jinx: sock (belly)
//         Clank: potato (chest)
//           Edna: daisy (belly)
//             Klaus: hanger (head)
//           Nub: candle (head)
//             Hob: cookie (head)
//       Mabel: egg (chest)
//         Gus: spoon (chest)
//           Ivy: carrot (belly)
//             Boris: button (head)
//         Fizz: wires (head)
//       Ada: duck (chest)
import test_tabs { BrowserTab, css, role }

// On a page with this many shapes, a selector is found much sooner than a name.
fn labeled(label: Str) -> Text { css("[aria-label='{label}']") }

// This uses the keyboard, since a press on a robot may begin a drag, which needs a real browser.
pub fn choose(tab: BrowserTab, name: Str) { tab.press_in(labeled(name), "enter") }

pub fn inspect(tab: BrowserTab, name: Str, hatch: Str) {
  choose(tab, name)
  tab.click(labeled("Open {name}’s {hatch}"))
}

// Spends all 25 inspections, on hatches that leave most of the tree in doubt.
pub fn squander_inspections(tab: BrowserTab) {
  for name in ["Dot", "Lug", "Mabel", "Ada", "Jinx", "Boris", "Klaus", "Hob"] {
    for hatch in ["head", "chest", "belly"] { inspect(tab, name, hatch) }
  }

  inspect(tab, "Fizz", "head")
}

pub fn link(tab: BrowserTab, name: Str, builder: Str) {
  choose(tab, name)
  tab.click(labeled("Built by {builder}"))
}

pub fn toggle_pencil(tab: BrowserTab) { tab.click(css(".pencil")) }

// The button for a flaw such as "egg", which is there while the pencil is on.
pub fn guess(flaw: Str) -> Text { css(".guess[aria-label*='{flaw}']") }

// Writes notes such as "Ivy has egg" or "Ivy lacks spoon", where there were none.
pub fn note(tab: BrowserTab, lines: [Str]) {
  toggle_pencil(tab)
  for line in lines {
    [name, verb, flaw] = line.split(' ').list()[..] else panic("a note has three words")
    choose(tab, name)
    tab.click(guess(flaw))
    if verb == "lacks" { tab.click(guess(flaw)) }
  }

  toggle_pencil(tab)
}

// This finds the button whether or not its suspect is crossed out.
pub fn suspect(name: Str) -> Text { css("[aria-label^='Built by {name}']") }

pub fn cross_out(tab: BrowserTab, name: Str, suspects: [Str]) {
  choose(tab, name)
  toggle_pencil(tab)
  for elder in suspects { tab.click(suspect(elder)) }
  toggle_pencil(tab)
}

// Who's crossed out, which the buttons and the shelf above have to agree on.
pub fn crossed_out(tab: BrowserTab) -> List<Text> {
  on_shelf = tab.texts(css(".robot:has(.cross) .name"))
  expect tab.texts(css(".choices button:has(.cross)")) == on_shelf
  on_shelf
}

pub fn tag(tab: BrowserTab, name: Str) -> List<Text> {
  tab.texts(css("[aria-label={name}] .entry"))
}

pub fn has_cable(tab: BrowserTab, builder: Str, name: Str) -> Bool {
  tab.count(role(:img, "{builder} built {name}")) == 1
}

pub fn link_everyone_rightly(tab: BrowserTab) {
  families = [
    ("Lug", "Jinx Clank"), ("Mabel", "Gus Fizz"), ("Gus", "Ivy"), ("Clank", "Edna Nub"),
    ("Ivy", "Boris"), ("Edna", "Klaus"), ("Nub", "Hob"),
  ]
  for (builder, copies) in families {
    for name in copies.split(' ') { link(tab, name, builder) }
  }
}

pub fn present(tab: BrowserTab) { tab.click(css(".present")) }

pub fn give_up(tab: BrowserTab) {
  tab.click("Give up")
  tab.click("Show me")
}

pub fn solve(tab: BrowserTab) {
  link_everyone_rightly(tab)
  present(tab)
}

// Presents the tree with Ivy under the wrong builder, and goes back to the shelves.
pub fn guess_wrongly(tab: BrowserTab, builder: Str) {
  link(tab, "Ivy", builder)
  present(tab)
  tab.click("Back to the shelves")
}

// Like `solve`, this leaves the last verdict on the screen.
pub fn lose(tab: BrowserTab) {
  link_everyone_rightly(tab)
  for builder in ["Jinx", "Fizz"] { guess_wrongly(tab, builder) }
  link(tab, "Ivy", "Clank")
  present(tab)
}

pub fn start_over(tab: BrowserTab) {
  tab.click("Start over")
  tab.click("Shut the hatches")
}

pub fn is_practice(tab: BrowserTab) -> Bool { tab.has_text(css("nav"), "Practice") }
