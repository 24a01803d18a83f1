// The notes that were wrong about the hatches that have just opened.
import ../session

pub view Corrections() {
  live wrong = session.game.disproved.sorted_by(note => note.robot())

  if not @wrong.is_empty() {
    <p class="corrections">
      <b>
        if @wrong.size == 1 { "A note was wrong." } else { "{@wrong.size} notes were wrong." }
      </b>
      " {@wrong.map(note => session.narrator.correction(note)).join(" ")}"
    </p>
  }
}
