// What Undo can take back. Nothing here can reach the family.
import ./family { Robot }
import ./findings { Findings }
import ./notes { Note }
import ./tree { Tree }

// What one move did to a robot's cable and notes.
pub data Step { robot: Robot, old_builder: Robot?, written: Note? = none, rubbed_out: Note? = none }

// Whether it's about a part that the player has seen, where there can be no note to put back.
pub fn Step.is_settled(self, findings: Findings) -> Bool {
  (@written else @rubbed_out) is some(note) and note.is_settled(findings)
}

// It's all about one of the robots, whose old cable was a fair one, and wasn't crossed out.
pub spec fn Step.fits(self, tree: Tree) -> Bool {
  @robot < tree.size()
    and (if @old_builder is some(builder) {
      tree.can_link(@robot, builder) and @rubbed_out != Note.cross(@robot, builder)
    })
    and (if @written is some(note) { note.robot() == @robot })
    and (if @rubbed_out is some(note) { note.robot() == @robot })
}
