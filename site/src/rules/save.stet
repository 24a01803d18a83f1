// What the browser keeps. A case's number is its seed, so that and its moves are all that's needed.
// The moves of a first attempt are kept for good, since the case's stars come from them.
import json { Json, RawJson }
import ./game { Game, Move }
import ./stars { Star }

pub const last_number = 999_999

pub type CaseNumber = Int where 1 <= it <= last_number

pub type Save {
  pub readonly latest: CaseNumber = 1,
  first_attempts: Map<Int, List<Move>> = Map(),
  // The latest practice of each case that has been started over.
  practices: Map<Int, List<Move>> = Map(),
  // The cases whose moves couldn't be read, until a move is made in them.
  unread: Set<Int> = Set(),
}
  claim every method { keeps_first_attempts(old self, self) }

pub Save is Json { first_attempts as "moves" }

pub fn Save.new() -> Save { Save {} }

// Returns none if the text as a whole can't be read.
pub fn from_text(text: Str) -> Save? {
  json.try_decode<Save>(text) else salvage(try json.try_decode<RawSave>(text))
}

pub fn is_damaged(text: Str) -> Bool { json.try_decode<Save>(text) is none }

// A Save whose attempts haven't been read yet.
data RawSave is Json {
  latest: CaseNumber = 1,
  moves: Map<Int, RawJson> = Map(),
  practices: Map<Int, RawJson> = Map(),
  unread: Set<Int> = Set(),
}

fn read_moves(attempt: RawJson) -> List<Move>? { json.try_decode<List<Move>>(attempt.text()) }

spec fn moves_in(attempts: Map<Int, RawJson>, number: Int) -> List<Move>? {
  read_moves(try attempts.get(number))
}

spec fn is_bad(attempts: Map<Int, RawJson>, number: Int) -> Bool {
  attempts.has(number) and moves_in(attempts, number) is none
}

fn salvage(raw: RawSave) -> Save {
  claim never panics

  // A case starts afresh exactly if its own moves can't be read, whatever is wrong with the others.
  claim every number: CaseNumber {
    if not is_bad(raw.moves, number) and not is_bad(raw.practices, number) {
      result.practices.get(number) == moves_in(raw.practices, number)
        and result.is_unread(number) == raw.unread.has(number)
    } else {
      result.is_unread(number) and result.moves(number).is_empty()
    }
  }

  // A first attempt is kept exactly if it can be read, and there's no practice after one that
  // can't.
  claim every number: CaseNumber {
    result.first_attempts.get(number) == moves_in(raw.moves, number)
      and result.is_practice(number)
        == (raw.practices.has(number) and not is_bad(raw.moves, number))
  }

  var save = Save { latest: raw.latest, unread: raw.unread }
  for number, attempt in raw.practices {
    invariant every other: Int {
      is_done = raw.practices.has(other) and not _rest.has(other)
      save.practices.get(other)
          == (if is_done { some(moves_in(raw.practices, other) else []) } else { none })
        and save.unread.has(other)
          == (raw.unread.has(other) or (is_done and is_bad(raw.practices, other)))
    }

    moves = read_moves(attempt)
    if moves is none { save.unread.add(number) }
    save.practices[number] = moves else []
  }

  spec practiced = save
  for number, attempt in raw.moves {
    invariant every other: Int {
      is_dropped = not _rest.has(other) and is_bad(raw.moves, other)
      save.first_attempts.get(other)
          == (if _rest.has(other) { none } else { moves_in(raw.moves, other) })
        and save.practices.get(other)
          == (if is_dropped { none } else { practiced.practices.get(other) })
        and save.unread.has(other) == (practiced.unread.has(other) or is_dropped)
    }

    if read_moves(attempt) is some(moves) {
      save.first_attempts[number] = moves
    } else {
      // Its stars can't be read, so it gets a new first attempt.
      _ = save.practices.swap_remove(number)
      save.unread.add(number)
    }
  }

  save
}

pub fn Save.has_unread_case(self) -> Bool { not @unread.is_empty() }

pub fn Save.is_unread(self, number: CaseNumber) -> Bool { @unread.has(number) }

pub fn Save.is_practice(self, number: CaseNumber) -> Bool { @practices.has(number) }

fn Save.first_attempt(self, number: CaseNumber) -> List<Move> {
  @first_attempts.get(number) else []
}

// The moves of the attempt that's being played.
pub fn Save.moves(self, number: CaseNumber) -> List<Move> {
  @practices.get(number) else @first_attempt(number)
}

// Here and below, `untouched` is the case as it is before any move.
pub fn Save.stars(self, number: CaseNumber, untouched: Game) -> List<Star> {
  claim if not @is_practice(number) { result == stars.earned(untouched.after(@moves(number))) }

  stars.earned(untouched.after(@first_attempt(number)))
}

pub fn Save.record(edit self, number: CaseNumber, move: Move) {
  claim @moves(number) == old @moves(number) + [move]
  claim @is_practice(number) == old @is_practice(number) and not @is_unread(number)
  claim every other: CaseNumber { other == number or is_same_case(old self, self, other) }

  @latest = number
  @unread.swap_remove(number)
  if edit @practices.get(number) is some(practice) {
    practice.push(move)
  } else {
    @first_attempts.get_or_insert(number, []).push(move)
  }
}

pub fn Save.start_over(edit self, number: CaseNumber, untouched: Game) {
  // Only a closed case can be started over, so a first attempt never gets anything back.
  claim if untouched.after(old @first_attempt(number)).outcome == :open {
    identical(self, old self)
  } else {
    @is_practice(number) and @moves(number).is_empty()
  }

  claim every other: CaseNumber { other == number or is_same_case(old self, self, other) }

  if untouched.after(@first_attempt(number)).outcome != :open { @practices[number] = [] }
}

spec fn is_same_case(was: Save, now: Save, number: CaseNumber) -> Bool {
  now.first_attempt(number) == was.first_attempt(number)
    and now.practices.get(number) == was.practices.get(number)
    and now.is_unread(number) == was.is_unread(number)
}

// A first attempt is only ever added to.
spec fn keeps_first_attempts(was: Save, now: Save) -> Bool {
  every number: CaseNumber {
    (earlier, later) = (was.first_attempt(number), now.first_attempt(number))
    earlier.size <= later.size and later[..earlier.size] == earlier
  }
}

// Once a case has closed, nothing that's done to the save changes its stars.
pub proof fn stars_are_settled(was: Save, now: Save, number: CaseNumber, untouched: Game) {
  require keeps_first_attempts(was, now)
  require untouched.after(was.first_attempt(number)).outcome != :open
  claim now.stars(number, untouched) == was.stars(number, untouched)

  game.later_moves_leave_a_closed_case(
    untouched,
    was.first_attempt(number),
    now.first_attempt(number),
  )
}
