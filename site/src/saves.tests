// Saves for the page tests to begin from. A test writes one out as JSON only if it's damaged, or if
// its format is the point.
import json
import test_tabs { BrowserTab, open_blank_tab }
import ./rules/family { generate, robot_count }
import ./rules/findings { Spot }
import ./rules/flaws { Flaw, Hatch }
import ./rules/game { Game, Move }
import ./rules/samples { moves_by_hints }

pub fn open_with_save(save: Str, browser: Str = "tab") -> BrowserTab {
  tab = open_blank_tab(browser: browser)
  tab.store(:local, "casebook", save)
  tab.visit("/")
  tab
}

pub fn save_of(moves: [Move], number: Int = 1) -> Text {
  json.fill(`{"latest":?,"moves":[[?,?]]}`, number, number, moves)
}

pub fn open_after(moves: [Move]) -> BrowserTab { open_with_save(save_of(moves)) }

// Ivy has a long greeting, four builders to choose from, a striped cable and a hint of three
// alibis.
pub fn moves_to_fullest_workbench() -> List<Move> {
  inspections = List.filled_by(25, count => Move.inspect(Spot {
    robot: 1 + count / 3,
    hatch: Hatch.all[count % 3],
  }))

  inspections + [:link(4, 1), :link(5, 1), :link(6, 2), :link(7, 2), :link(8, 5), :ask_for_hint]
}

// Ivy has a long greeting, four suspects, a cross, a dotted cable and ten wrong notes to be told
// of.
pub fn moves_to_fullest_notes() -> List<Move> {
  var moves = List<Move>()
  for robot, member in generate(1).members {
    if member.builder is some(builder) { moves.push(:link(robot, builder)) }
    for flaw in Flaw.all {
      moves.push(
        :note(if member.flaws.has(flaw) { :lacks(robot, flaw) } else { :has(robot, flaw) })
      )
    }
  }

  moves + [:note(:cross(8, 4)), :link(13, 9), :present]
}

// Every head is noted as lacking every flaw, and every other hatch as having them all.
pub fn every_note() -> List<Move> {
  var moves = List<Move>()
  for robot in 0..robot_count {
    for flaw in Flaw.all {
      moves.push(:note(if flaw.hatch == :head { :lacks(robot, flaw) } else { :has(robot, flaw) }))
    }
  }

  moves
}

// The hint about robot 10 of case 50 is the longest in the first fifty cases.
pub fn save_with_long_advice() -> Text {
  moves = moves_by_hints(Game(generate(50)))
  end = moves.find_where(move => move is :link(10, _)) else panic("the hints link every robot")
  save_of(moves[..end] + [:ask_for_hint], number: 50)
}
