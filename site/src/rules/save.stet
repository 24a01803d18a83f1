// What the browser keeps. A case's number is its seed, so that and its moves are all that's needed.
// The moves of a first attempt are kept for good, since the case's stars come from them.
import json { Json }
import ./game { Game, Move }
import ./stars { Star }

pub const last_number = 999_999

pub type CaseNumber = Int where 1 <= it <= last_number

pub type Save {
  pub readonly latest: CaseNumber = 1,
  first_attempts: Map<Int, List<Move>> = Map(),
  // The latest practice of each case that has been started over.
  practices: Map<Int, List<Move>> = Map(),
}

pub Save is Json { first_attempts as "moves" }

pub fn Save.new() -> Save { Save {} }

pub fn Save.is_practice(self, number: CaseNumber) -> Bool { @practices.has(number) }

fn Save.first_attempt(self, number: CaseNumber) -> List<Move> {
  @first_attempts.get(number) else []
}

// The moves of the attempt that's being played.
pub fn Save.moves(self, number: CaseNumber) -> List<Move> {
  @practices.get(number) else @first_attempt(number)
}

// Here and below, `untouched` is the case as it is before any move.
pub fn Save.stars(self, number: CaseNumber, untouched: Game) -> List<Star> {
  stars.earned(untouched.after(@first_attempt(number)))
}

pub fn Save.record(edit self, number: CaseNumber, move: Move) {
  @latest = number
  if edit @practices.get(number) is some(practice) {
    practice.push(move)
  } else {
    @first_attempts.get_or_insert(number, []).push(move)
  }
}

pub fn Save.start_over(edit self, number: CaseNumber, untouched: Game) {
  if untouched.after(@first_attempt(number)).outcome != :open { @practices[number] = [] }
}
