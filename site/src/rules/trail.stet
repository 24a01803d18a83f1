// What Undo can take back. Nothing here can reach the family.
import ./family { Robot }
import ./notebook { Notebook }
import ./notes { Note }

// What one move did to a robot's cable and notes.
pub data Step { robot: Robot, old_builder: Robot?, written: Note? = none, rubbed_out: Note? = none }

// Whether it's about a part that the player has seen, where there can be no note to put back.
pub fn Step.is_settled(self, notebook: Notebook) -> Bool {
  (@written else @rubbed_out) is some(note) and note.is_settled(notebook)
}
