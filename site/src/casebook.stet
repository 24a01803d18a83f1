// Which case is open, and the game that its saved moves lead to. Only this module may generate a
// family or replay a save (package.stet), so it mustn't give out any game but the one in play.
import router
import storage
import ./rules/family
import ./rules/game { Game, Move }
import ./rules/save { CaseNumber, Save }

live saved = storage.slot("casebook", Save(), from_text: save.from_text)

// This is read once, so that a move in another tab can't switch this tab's case.
var resumed: CaseNumber = @saved.value.latest

pub live number: CaseNumber = number_in_address() else @resumed
pub live is_practice = @saved.value.is_practice(@number)
pub live is_case_unread = @saved.value.is_unread(@number)

// A tab that had already read the save carries on with what it read, and saves that again.
pub live is_save_unread = @saved.is_unreadable and @saved.found is none

// Finding a case's par takes a moment, so this is kept apart from the moves.
live untouched = Game(family.generate(@number))
live moves = @saved.value.moves(@number)

pub live game = @untouched.after(@moves)
pub live stars = @saved.value.stars(@number, @untouched)

fn number_in_address() -> CaseNumber? {
  text = try router.query("case")
  CaseNumber.of(try text.to_int())
}

// With its number in the address, a case can be sent to a friend.
task show_number_in_address {
  if number_in_address() is none { router.replace("?case={@number}") }
}

pub fn record(move: Move) {
  current = @number
  keep_damaged_text()
  @saved.change(it => it.record(current, move))
}

pub fn start_over() {
  (current, start) = (@number, @untouched)
  keep_damaged_text()
  @saved.change(it => it.start_over(current, start))
}

// The slot only does this by itself for a text that it can read none of.
fn keep_damaged_text() {
  @saved.read_again()  // A tab that was frozen may have missed a write.
  if not @saved.value.has_unread_case() { return }
  text = Storage.get(:local, "casebook") else return
  if save.is_damaged(text) { _ = Storage.set(:local, "casebook.unread", text) }
}
