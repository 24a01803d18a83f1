// All that the page says about a save that couldn't be read, or moves that couldn't be saved.
import widgets/toasts
import ../casebook
import ../saving

// The masthead has room for one notice, so the first that applies is shown.
live notice: Text? = if saving.is_unread {
  "Your save couldn’t be read, so every case has started afresh."
} else if casebook.is_unread {
  "This case’s moves couldn’t be read, so it has started afresh."
} else if saving.holdup == :no_room_for_copy {
  "There’s no room to keep a copy of your damaged save, so your moves aren’t being saved."
} else {
  none
}

// The key makes each notice a new alert, which a screen reader reads out.
pub view SaveNotice() {
  if @notice is some(notice) {
    <p class="save-notice" role="alert" key={notice}>{notice}</p>
  }
}

// The masthead can be scrolled out of sight, so this shows whatever the holdup is. Unlike a plain
// toast, one with a button goes when its task is stopped.
task warn_while_moves_wait {
  run while saving.holdup is not none

  warning = "Your changes couldn't be saved on this device."
  _ = await toasts.show_with_button(warning, "Dismiss", kind: :error, duration: 0s)
}
