// The title, and the way from one case to another.
import icons { Icon }
import ../address
import ../casebook
import ../rules/save { last_number }
import ./question
import ./save_notice { SaveNotice }

pub view Masthead(is_case_closed: Bool) {
  <header>
    <h1>"Copies of " <span>"Copies"</span></h1>
    <SaveNotice/>
    <nav aria-label="Cases">
      if is_case_closed {
        <button class="link" on.click={await start_over()}>"Start over"</button>
      }
      if address.case_number > 1 {
        <a href="?case={address.case_number - 1}" aria-label="Previous case">
          <Icon name={icons.chevron_left}/>
        </a>
      }
      <b>"Case {address.case_number}"</b>
      if casebook.is_practice { <span class="practice">"Practice"</span> }
      if address.case_number < last_number {
        <a
          href="?case={address.case_number + 1}"
          aria-label="Next case"
          class.is-inviting={is_case_closed}
        >
          if is_case_closed { "Next case" }
          <Icon name={icons.chevron_right}/>
        </a>
      }
    </nav>
  </header>
}

fn start_over() {
  is_sure = await question.confirm(
    "Start this case over?",
    detail: "This begins practice. The hatches are shut again, and the stars stay as your first attempt left them.",
    accept: "Shut the hatches",
  )
  if is_sure { casebook.start_over() }
}
