// Which case is open: the one in the address, or else the one that was last played.
import router
import ./rules/save { CaseNumber }
import ./saving

// This is read once, so that a move in another tab can't switch this tab's case.
var resumed: CaseNumber = saving.current.latest

pub live case_number: CaseNumber = number_in_address() else @resumed

fn number_in_address() -> CaseNumber? {
  text = try router.query("case")
  CaseNumber.of(try text.to_int())
}

// With its number in the address, a case can be sent to a friend.
task show_number_in_address {
  if number_in_address() is none { router.replace("?case={@case_number}") }
}
