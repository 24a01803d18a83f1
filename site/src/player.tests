// What a player does, for the page tests. They all play case 1, in which each robot added this:
//
//     Dot: banana (belly)
//       Lug: pickle (chest)
//         Jinx: sock (belly)
//         Clank: potato (chest)
//           Edna: daisy (belly)
//             Klaus: hanger (head)
//           Nub: candle (head)
//             Hob: cookie (head)
//       Mabel: egg (chest)
//         Gus: spoon (chest)
//           Ivy: carrot (belly)
//             Boris: button (head)
//         Fizz: wires (head)
//       Ada: duck (chest)
import test_tabs { BrowserTab, role }

pub fn inspect(tab: BrowserTab, name: Str, hatch: Str) {
  tab.click(name)
  tab.click("Open {name}’s {hatch}")
}

// Spends all 25 inspections, on hatches that leave most of the tree in doubt.
pub fn squander_inspections(tab: BrowserTab) {
  for name in ["Dot", "Lug", "Mabel", "Ada", "Jinx", "Boris", "Klaus", "Hob"] {
    for hatch in ["head", "chest", "belly"] { inspect(tab, name, hatch) }
  }

  inspect(tab, "Fizz", "head")
}

pub fn link(tab: BrowserTab, name: Str, builder: Str) {
  tab.click(name)
  tab.click("Built by {builder}")
}

pub fn has_cable(tab: BrowserTab, builder: Str, name: Str) -> Bool {
  tab.count(role(:img, "{builder} built {name}")) == 1
}
