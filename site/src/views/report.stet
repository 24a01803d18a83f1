// "How did I do?", which marks the attempt that has just closed.
import widgets/dialog
import ../rules/family { robot_count }
import ../rules/marking { Marking }
import ../session

pub view Report(on.close) {
  marked = marking.mark(session.game) else return

  <dialog.Dialog class="report" aria-label="The marking" on.close={on.close()}>
    <h2 tabindex="-1" autofocus>"How you did"</h2>
    <Cables marked={marked}/>
    <Notes marked={marked}/>
    <div class="actions">
      <button class="primary" on.click={on.close()}>"Back to the history"</button>
    </div>
  </dialog.Dialog>
}

view Cables(marked: Marking) {
  <h3>"{marked.right_count} of {robot_count - 1} cables right, {marked.missing_count} missing"</h3>
  if not marked.wrong_cables.is_empty() {
    <ul aria-label="Wrong cables">
      for cable in marked.wrong_cables key cable.objection.robot {
        <li>{session.narrator.wrong_cable(cable)}</li>
      }
    </ul>
  }
}

view Notes(marked: Marking) {
  if marked.note_count == 0 {
    <h3>"No notes to mark"</h3>
  } else {
    <h3>"{marked.wrong_notes.size} of {marked.note_count.with_noun("note", "notes")} wrong"</h3>
  }
  if not marked.wrong_notes.is_empty() {
    <p>"Here’s the truth about each:"</p>
    <ul aria-label="The truth about the wrong notes">
      for at, note in marked.wrong_notes.sorted_by(it => it.robot()) key at {
        <li>{session.narrator.correction(note)}</li>
      }
    </ul>
  }
}
