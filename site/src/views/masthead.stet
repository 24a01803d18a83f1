// The title, and the way from one case to another.
import icons { Icon }
import widgets/dialog
import ../casebook
import ../rules/save { last_number }

pub view Masthead(is_case_closed: Bool) {
  <header>
    <h1>"Copies of " <span>"Copies"</span></h1>
    if casebook.is_save_unread {
      <p class="unread" role="alert">
        "Your save couldn’t be read, so every case has started afresh."
      </p>
    } else if casebook.is_case_unread {
      <p class="unread" role="alert">
        "This case’s moves couldn’t be read, so it has started afresh."
      </p>
    } else if casebook.has_no_room_for_copy {
      <p class="unread" role="alert">
        "There’s no room to keep a copy of your damaged save, so your moves aren’t being saved."
      </p>
    }
    <nav aria-label="Cases">
      if is_case_closed {
        <button class="link" on.click={await start_over()}>"Start over"</button>
      }
      if casebook.number > 1 {
        <a href="?case={casebook.number - 1}" aria-label="Previous case">
          <Icon name={icons.chevron_left}/>
        </a>
      }
      <b>"Case {casebook.number}"</b>
      if casebook.is_practice { <span class="practice">"Practice"</span> }
      if casebook.number < last_number {
        <a
          href="?case={casebook.number + 1}"
          aria-label="Next case"
          class.is-inviting={is_case_closed}
        >
          if is_case_closed { "Next case" }
          <Icon name={icons.chevron_right}/>
        </a>
      }
    </nav>
  </header>
}

// Back can change the case while the question is open.
fn start_over() {
  asked_about = casebook.number
  is_sure = await dialog.confirm(
    "Start this case over?",
    detail: "This begins practice. The hatches are shut again, and the stars stay as your first attempt left them.",
    accept: "Shut the hatches",
  )
  if is_sure and casebook.number == asked_about { casebook.start_over() }
}
