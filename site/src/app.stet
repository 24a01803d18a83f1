import widgets/toasts
import widgets/tooltips
import ./session
import ./views/bench { Bench }
import ./views/carrying { Carried }
import ./views/desk { Desk }
import ./views/meter { Meter }
import ./views/shelves { Shelves }
import ./views/verdict { Verdict }

view Page() {
  <main>
    <header><h1>"Copies of " <span>"Copies"</span></h1></header>
    <Meter/>
    <Shelves/>
    <aside>
      <Bench robot={session.chosen} key={session.chosen}/>
      <Desk/>
    </aside>
    if session.is_verdict_shown { <Verdict/> }
    <Carried/>
    <toasts.ToastList/>
    <tooltips.Tooltips/>
  </main>
}
