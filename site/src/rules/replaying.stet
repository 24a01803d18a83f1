// Playing moves, in the form that proofs need. The page uses none of this.
part of game

// The rulebook leaves a verdict free to choose its objection, so comparing two replays takes this.
spec fn replayed(start: Game, moves: [Move]) -> Game {
  last = moves.last() else return start
  after_one(replayed(start, moves[..moves.size - 1]), last)
}

fn after_one(start: Game, move: Move) -> Game {
  claim never panics

  var game = start
  game.play(move)
  game
}

pub proof fn later_moves_leave_a_closed_case(start: Game, moves: [Move], longer: [Move]) {
  require moves.size <= longer.size and longer[..moves.size] == moves
  require replayed(start, moves).outcome != :open
  claim identical(replayed(start, longer), replayed(start, moves))

  if longer.size > moves.size {
    later_moves_leave_a_closed_case(start, moves, longer[..longer.size - 1])
  }
}
