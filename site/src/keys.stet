// The keys that work in the workshop, which save tabbing between the shelves and the workbench.
import widgets/shortcuts { Command }
import ./rules/findings { Spot }
import ./rules/flaws { Hatch }
import ./session

pub type Shortcut = open(Hatch) | next_builder | pencil | undo

pub const commands = [
  Command { id: Shortcut.open(:head), label: "Open the head", keys: "1" },
  Command { id: Shortcut.open(:chest), label: "Open the chest", keys: "2" },
  Command { id: Shortcut.open(:belly), label: "Open the belly", keys: "3" },
  Command { id: Shortcut.next_builder, label: "Try the next builder", keys: "b" },
  Command { id: Shortcut.pencil, label: "Turn the pencil on or off", keys: "p" },
  Command { id: Shortcut.undo, label: "Undo a change to a cable or a note", keys: "u" },
]

var listener = shortcuts.Listener()

pub fn press(event: KeyEvent) {
  if session.game.outcome != :open { return }
  shortcut = @listener.press(event, commands) else return
  match shortcut {
    :open(hatch) => session.inspect(Spot { robot: session.chosen, hatch })
    :next_builder => try_next_builder()
    :pencil => session.toggle_pencil()
    // There's no redo, so a key that's held down mustn't run back through everything.
    :undo => if not event.repeat { session.undo() }
  }
}

fn try_next_builder() {
  robot = session.chosen
  elders = session.elders_from_left(robot).filter(elder => not session.is_crossed_out(robot, elder))
  if elders.is_empty() { return }
  current = elders.find_where(elder => session.game.tree.builders[robot] == elder)
  next = if current is some(place) { (place + 1) % elders.size } else { 0 }
  session.play(:link(robot, elders[next]))
}
