// Keeps the save in step with the browser's storage, and so with other tabs. The save that a tab
// plays from is always what's stored, with any changes that are waiting for room on top.
import storage
import ./rules/game { Game, Move }
import ./rules/save { CaseNumber, Save }

const key = "casebook"
const key_for_damaged_text = "casebook.unread"

pub type Change = move(CaseNumber, Move) | fresh_start(CaseNumber, Game)

// Why changes are waiting. A damaged save is never saved over until it has been copied.
pub type Holdup = no_room_for_save | no_room_for_copy

live slot = storage.slot(key, Save(), from_text: save.from_text, shows_notice: false)

// Nothing reads this, but it's what makes the page listen. Unlike the slot, it goes on listening
// after a save has failed.
live listener_for_other_tabs = storage.watch(key, on.outside_change: catch_up())

var stored: Save = @slot.value
var waiting = List<Change>()

// This is none exactly when nothing is waiting.
pub var holdup: Holdup? = none

pub live current = if @waiting.is_empty() { @stored } else { changed(@stored, @waiting) }

// A tab that had already read the save carries on with what it read, and saves that again.
pub live is_unread = @slot.is_unreadable and @slot.found is none

// Reads what's stored now. A tab that was frozen may have missed a write.
pub fn catch_up() {
  @slot.read_again()

  // Once it has failed to save, the slot holds the waiting changes, and ignores other tabs.
  @stored = if @slot.has_failed { read_past_the_slot() } else { @slot.value }
}

// This reads as the slot would. No text is a new save, and a ruined one leaves what was last read.
fn read_past_the_slot() -> Save {
  text = Storage.get(:local, key) else return Save()
  save.from_text(text) else @stored
}

// Every change waits its turn, and each new one is another try at saving them all.
pub fn make(take change: Change) {
  catch_up()
  @waiting.push(change)
  @holdup = store_waiting_changes()
}

// Returns what held them up, if anything did.
fn store_waiting_changes() -> Holdup? {
  if not keep_damaged_text() { return :no_room_for_copy }
  updated = changed(@stored, @waiting)
  @slot.set(updated)
  if @slot.has_failed { return :no_room_for_save }
  @stored = updated
  @waiting = []
  none
}

// Returns false if there's damaged text and no room for its copy. The slot only does this by itself
// for a text that it can read none of.
fn keep_damaged_text() -> Bool {
  if not @stored.has_unread_case() { return true }
  text = Storage.get(:local, key) else return true
  not save.is_damaged(text) or Storage.set(:local, key_for_damaged_text, text)
}

fn changed(take kept: Save, changes: [Change]) -> Save {
  for change in changes {
    match change {
      :move(number, move) => kept.record(number, move)
      :fresh_start(number, untouched) => kept.start_over(number, untouched)
    }
  }

  kept
}
