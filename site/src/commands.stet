// What the toolbar's buttons and their keys do.
import widgets/shortcuts
import ./camp
import ./pointer
import ./sketch { Sketch }

pub table Command | label: Str | keys: Str {
  undo            | "Undo"     | "mod+z"
  redo            | "Redo"     | "mod+shift+z"
  new_tent        | "New tent" | "n"
}

pub fn is_possible(command: Command) -> Bool {
  match command {
    :undo => camp.history.can_undo()
    :redo => camp.history.can_redo()
    :new_tent => not camp.sketch.lines.is_empty()
  }
}

pub fn perform(command: Command) {
  pointer.cancel()
  match command {
    :undo => camp.go_back()
    :redo => camp.go_forward()
    :new_tent => camp.pitch(Sketch())
  }
}

var listener = shortcuts.Listener()

pub fn press_key(event: KeyEvent) {
  if event.key == "Escape" { pointer.cancel() }
  choices = Command.all
    .filter(id => is_possible(id))
    .map(id => shortcuts.Command { id, label: id.label, keys: id.keys })
  if @listener.press(event, choices) is some(command) { perform(command) }
}
