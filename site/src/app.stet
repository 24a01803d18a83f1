import widgets/dialog
import widgets/toasts
import widgets/tooltips
import ./session
import ./views/bench { Bench }
import ./views/carrying { Carried }
import ./views/desk { Desk }
import ./views/meter { Meter }
import ./views/scorecard { Scorecard }
import ./views/shelves { Shelves }
import ./views/theater { Theater }
import ./views/verdict { Verdict }

view Page() {
  <main>
    <header><h1>"Copies of " <span>"Copies"</span></h1></header>
    if not session.is_verdict_shown and session.game.history() is some(history) {
      <Scorecard/>
      <Theater history={history}/>
    } else {
      <Workshop/>
    }
    <dialog.ConfirmDialog/>
    <toasts.ToastList/>
    <tooltips.Tooltips/>
  </main>
}

view Workshop() {
  <Meter/>
  <Shelves/>
  <aside>
    <Bench robot={session.chosen} key={session.chosen}/>
    <Desk/>
  </aside>
  if session.is_verdict_shown { <Verdict/> }
  <Carried/>
}
