import widgets/dialog
import widgets/toasts
import widgets/tooltips
import ./casebook
import ./keys
import ./session
import ./views/bench { Bench }
import ./views/carrying { Carried }
import ./views/desk { Desk }
import ./views/masthead { Masthead }
import ./views/meter { Meter }
import ./views/scorecard { Scorecard }
import ./views/shelves { Shelves }
import ./views/theater { Theater }
import ./views/verdict { Verdict }

// Unlike a plain toast, one with a button goes when its task is stopped.
task warn_while_moves_wait {
  run while casebook.is_waiting_for_room

  warning = "Your changes couldn't be saved on this device."
  _ = await toasts.show_with_button(warning, "Dismiss", kind: :error, duration: 0s)
}

view Page() {
  live history = if session.is_verdict_shown { none } else { session.game.history() }

  <main on.keydown={keys.press(event)}>
    <Masthead is_case_closed={@history is not none}/>
    if @history is some(history) {
      <Scorecard/>
      <Theater history={history} key={casebook.number}/>
    } else {
      <Workshop key={casebook.number}/>
    }
    <dialog.ConfirmDialog/>
    <toasts.ToastList class="notices"/>
    <tooltips.Tooltips/>
  </main>
}

view Workshop() {
  <Meter/>
  <Shelves/>
  <aside>
    <Bench robot={session.chosen} key={session.chosen}/>
    <Desk/>
  </aside>
  if session.is_verdict_shown { <Verdict/> }
  <Carried/>
}
