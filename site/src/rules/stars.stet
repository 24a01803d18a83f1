// The three stars that a solved case can earn.
import ./game { Game, Move }

pub table Star | title: Str {
  first_try    | "Right first time"
  within_par   | "Within par"
  unaided      | "No hints"
}

// As in game.stet, the claims have their own numbers, so that a wrong constant can't pass.
pub fn earned(played: Game) -> List<Star> {
  spec is_solved = played.outcome == :solved
  claim result.has(:first_try) == (is_solved and played.tries_left == 3)
  claim result.has(:within_par) == (is_solved and played.spent <= played.par)
  claim result.has(:unaided) == (is_solved and not played.has_used_hint)

  if played.outcome != :solved { return [] }
  Star.all.filter(star => match star {
    :first_try => played.tries_left == game.tries
    :within_par => played.spent <= played.par
    :unaided => not played.has_used_hint
  })
}

pub proof fn a_lost_star_stays_lost(played: Game, moves: [Move]) {
  claim if played.after(moves) returns later {
    (if played.tries_left < 3 { not earned(later).has(:first_try) })
      and (if played.spent > played.par { not earned(later).has(:within_par) })
      and (if played.has_used_hint { not earned(later).has(:unaided) })
  }
}
