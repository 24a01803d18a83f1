import widgets/dialog
import widgets/toasts
import widgets/tooltips
import ./address
import ./keys
import ./session
import ./views/bench { Bench }
import ./views/carrying { Carried }
import ./views/desk { Desk }
import ./views/masthead { Masthead }
import ./views/meter { Meter }
import ./views/scorecard { Scorecard }
import ./views/shelves { Shelves }
import ./views/theater { Theater }
import ./views/verdict { Verdict }

view Page() {
  live history = if session.is_verdict_shown { none } else { session.game.history() }

  <main on.keydown={keys.press(event)}>
    <Masthead is_case_closed={@history is not none}/>
    if @history is some(history) {
      <Scorecard/>
      <Theater history={history} key={address.case_number}/>
    } else {
      <Workshop key={address.case_number}/>
    }
    <dialog.ConfirmDialog/>
    <toasts.ToastList class="toast-stack"/>
    <tooltips.Tooltips/>
  </main>
}

view Workshop() {
  <Meter/>
  <Shelves/>
  <aside>
    <Bench robot={session.chosen} key={session.chosen}/>
    <Desk/>
  </aside>
  if session.is_verdict_shown { <Verdict/> }
  <Carried/>
}
