// How many inspections are left, as a figure and as a row of tokens.
import ../session

pub view Meter() {
  live left = session.game.inspections_left()
  live allowance = session.game.allowance()

  <div class="meter">
    <p class="left">{@left.with_noun("inspection", "inspections")}" left"</p>
    <p class="par">"{session.game.spent} spent, par {session.game.par}"</p>
    <div class="tokens" aria-hidden="true">
      for token in 0..@allowance {
        <i
          class.is-spent={token >= @left}
          class.is-spare={token < @allowance - session.game.par}
        ></i>
      }
    </div>
  </div>
}
