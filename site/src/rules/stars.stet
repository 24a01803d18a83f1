// The three stars that a solved case can earn.
import ./game { Game }

pub table Star | title: Str {
  first_try    | "Right first time"
  within_par   | "Within par"
  unaided      | "No hints"
}

pub fn earned(played: Game) -> List<Star> {
  if played.outcome != :solved { return [] }
  Star.all.filter(star => match star {
    :first_try => played.tries_left == game.tries
    :within_par => played.spent <= played.par
    :unaided => not played.has_used_hint
  })
}
