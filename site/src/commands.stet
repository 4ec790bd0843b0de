// What the toolbar's buttons and their keys do.
import widgets/shortcuts
import ./address
import ./camp
import ./pointer
import ./sketch { Sketch }
import ./sound
import ./tent_code { tent_code_of }

pub table Command | label: Str      | keys: Str {
  pencil          | "Draw"          | "d"
  eraser          | "Rub out"       | "e"
  scissors        | "Snip"          | "s"
  hand            | "Tug"           | "t"
  snip_tightest   | "Snip tightest" | "x"
  rig_again       | "Rig again"     | "r"
  pitch_afresh    | "Pitch afresh"  | "p"
  gust            | "Gust"          | "g"
  undo            | "Undo"          | "mod+z"
  redo            | "Redo"          | "mod+shift+z"
  new_tent        | "New tent"      | "n"
  sound           | "Sound"         | "m"
  night           | "Night"         | "l"
  copy_link       | "Copy link"     | "c"
}

pub var is_night = Window.matches_media("(prefers-color-scheme: dark)")
var listener = shortcuts.Listener()

pub fn is_possible(command: Command) -> Bool {
  match command {
    :pencil | :eraser | :scissors | :hand | :sound | :night => true
    :gust => not camp.tent.is_in_gust()
    :snip_tightest => not camp.tent.cords.tied.is_empty()
    :rig_again => camp.tent.can_rig_again()
    :undo => camp.history.can_undo()
    :redo => camp.history.can_redo()
    :pitch_afresh | :new_tent | :copy_link => not camp.sketch.lines.is_empty()
  }
}

pub fn perform(command: Command) {
  // A drag would go on with the wrong tool.
  if command is :pencil | :eraser | :scissors | :hand | :new_tent { pointer.cancel() }
  match command {
    :pencil => pointer.choose(:pencil)
    :eraser => pointer.choose(:eraser)
    :scissors => pointer.choose(:scissors)
    :snip_tightest => camp.snip_tightest()
    :rig_again => camp.rig_again()
    :pitch_afresh => camp.pitch_afresh()
    :hand => pointer.choose(:hand)
    :gust => camp.blow()
    :copy_link => address.copy_link(tent_code_of(camp.tent))
    :sound => sound.toggle()
    :night => @is_night = not @is_night
    :undo => camp.go_back()
    :redo => camp.go_forward()
    :new_tent => {
      camp.pitch(Sketch())
      pointer.choose(:pencil)
    }
  }
}

pub fn press_key(event: KeyEvent) {
  if event.key == "Escape" { pointer.cancel() }
  choices = Command.all
    .filter(id => is_possible(id))
    .map(id => shortcuts.Command { id, label: id.label, keys: id.keys })
  if @listener.press(event, choices) is some(command) { perform(command) }
}
