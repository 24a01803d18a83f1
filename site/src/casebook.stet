// Which case is open, and the game that its saved moves lead to. Only this module may generate a
// family or replay a save (package.stet), so it mustn't give out any game but the one in play.
import router
import storage
import ./rules/family
import ./rules/game { Game, Move }
import ./rules/save { CaseNumber, Save }

live saved = storage.slot("casebook", Save(), from_text: save.from_text, shows_notice: false)

type Change = move(CaseNumber, Move) | fresh_start(CaseNumber, Game)

// What's been played while there was no room to save it, or to copy a damaged save first.
var unsaved = List<Change>()
pub var has_no_room_for_copy = false

// The save that those changes go on top of. The slot's value won't do: once it has failed to save,
// it has the changes in it already, and takes nothing from other tabs.
var base = Save()
live other_tabs = storage.watch("casebook", on.outside_change: catch_up())

live current = if @unsaved.is_empty() { @saved.value } else { changed(@base, @unsaved) }

// This is read once, so that a move in another tab can't switch this tab's case.
var resumed: CaseNumber = @saved.value.latest

pub live number: CaseNumber = number_in_address() else @resumed
pub live is_practice = @current.is_practice(@number)
pub live is_case_unread = @current.is_unread(@number)
pub live is_waiting_for_room = not @unsaved.is_empty()

// A tab that had already read the save carries on with what it read, and saves that again.
pub live is_save_unread = @saved.is_unreadable and @saved.found is none

// Finding a case's par takes a moment, so this is kept apart from the moves.
live untouched = Game(family.generate(@number))
live moves = @current.moves(@number)

pub live game = @untouched.after(@moves)
pub live stars = @current.stars(@number, @untouched)

fn number_in_address() -> CaseNumber? {
  text = try router.query("case")
  CaseNumber.of(try text.to_int())
}

// With its number in the address, a case can be sent to a friend.
task show_number_in_address {
  if number_in_address() is none { router.replace("?case={@number}") }
}

// A tab that was frozen may have missed a write.
pub fn catch_up() {
  @saved.read_again()
  if not @saved.has_failed {
    @base = @saved.value
  } else if Storage.get(:local, "casebook") is some(text) {
    @base = save.from_text(text) else @base
  } else {
    @base = Save()
  }
}

pub fn record(move: Move) { make(:move(@number, move)) }

pub fn start_over() { make(:fresh_start(@number, @untouched)) }

fn make(take change: Change) {
  catch_up()
  @unsaved.push(change)
  @has_no_room_for_copy = not keep_damaged_text()
  if @has_no_room_for_copy { return }
  @saved.set(changed(@base, @unsaved))
  if not @saved.has_failed { @unsaved = [] }
}

fn changed(take kept: Save, changes: [Change]) -> Save {
  for change in changes {
    match change {
      :move(case_number, move) => kept.record(case_number, move)
      :fresh_start(case_number, start) => kept.start_over(case_number, start)
    }
  }

  kept
}

// Returns false if there's damaged text and no room for its copy. The slot only does this by itself
// for a text that it can read none of.
fn keep_damaged_text() -> Bool {
  if not @base.has_unread_case() { return true }
  text = Storage.get(:local, "casebook") else return true
  not save.is_damaged(text) or Storage.set(:local, "casebook.unread", text)
}
