// Which case is open, and the moves that have been made in each. A case's number is its seed, so
// that and its moves are all that the browser has to keep.
import json { Json }
import router
import storage
import ./rules/game { Move }

pub const last_number = 999_999

pub type CaseNumber = Int where 1 <= it <= last_number

data Casebook { latest: CaseNumber = 1, moves: Map<Int, List<Move>> = Map() }
Casebook is Json

live saved = storage.slot("casebook", Casebook {})

// This is read once, so that a move in another tab can't switch this tab's case.
var resumed: CaseNumber = @saved.value.latest

pub live number: CaseNumber = number_in_address() else @resumed
pub live moves: List<Move> = @saved.value.moves.get(@number) else []

fn number_in_address() -> CaseNumber? {
  text = try router.query("case")
  CaseNumber.of(try text.to_int())
}

// With its number in the address, a case can be sent to a friend.
task show_number_in_address {
  if number_in_address() is none { router.replace("?case={@number}") }
}

pub fn record(move: Move) {
  current = @number
  @saved.change(casebook => {
    casebook.latest = current
    casebook.moves.get_or_insert(current, []).push(move)
  })
}

pub fn start_over() {
  current = @number
  @saved.change(casebook => _ = casebook.moves.swap_remove(current))
}
