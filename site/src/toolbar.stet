import icons { Icon }
import ./commands { Command }

pub view Toolbar() {
  <div class="toolbar">
    <div class="group">
      <CommandButton command={:undo} class="ghost terse"><Icon name={icons.undo_2}/></CommandButton>
      <CommandButton command={:redo} class="ghost terse"><Icon name={icons.redo_2}/></CommandButton>
      <CommandButton command={:new_tent} class="primary"><Icon name={icons.tent}/></CommandButton>
    </div>
  </div>
}

view CommandButton(command: Command, children: view(), ...button) {
  <button
    disabled={not commands.is_possible(command)}
    on.click={commands.perform(command)}
    aria-label={command.label}
    ...
  >
    children()
    <span>{command.label}</span>
  </button>
}
