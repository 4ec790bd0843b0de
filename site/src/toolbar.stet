import icons { Icon }
import ./commands { Command }
import ./pointer
import ./sound

pub view Toolbar() {
  <div class="toolbar">
    <div class="segmented" role="group" aria-label="Tool">
      <CommandButton command={:pencil} aria-pressed={pointer.tool == :pencil}>
        <Icon name={icons.pencil}/>
      </CommandButton>
      <CommandButton command={:eraser} aria-pressed={pointer.tool == :eraser}>
        <Icon name={icons.eraser}/>
      </CommandButton>
      <CommandButton command={:scissors} aria-pressed={pointer.tool == :scissors}>
        <Icon name={icons.scissors}/>
      </CommandButton>
      <CommandButton command={:hand} aria-pressed={pointer.tool == :hand}>
        <Icon name={icons.hand}/>
      </CommandButton>
    </div>
    <div class="group mischief">
      <CommandButton command={:snip_tightest} class="ghost"><Icon name={icons.zap}/></CommandButton>
      <CommandButton command={:rig_again} class="ghost"><Icon name={icons.cable}/></CommandButton>
      <CommandButton command={:pitch_afresh} class="ghost">
        <Icon name={icons.refresh_cw}/>
      </CommandButton>
      <CommandButton command={:gust} class="ghost"><Icon name={icons.wind}/></CommandButton>
    </div>
    <div class="group">
      <CommandButton command={:undo} class="ghost terse"><Icon name={icons.undo_2}/></CommandButton>
      <CommandButton command={:redo} class="ghost terse"><Icon name={icons.redo_2}/></CommandButton>
      <CommandButton command={:new_tent} class="primary"><Icon name={icons.tent}/></CommandButton>
    </div>
  </div>
}

pub view Options() {
  <div class="group options">
    <CommandButton command={:copy_link} class="ghost"><Icon name={icons.link}/></CommandButton>
    <CommandButton command={:night} class="ghost terse" aria-pressed={commands.is_night}>
      <Icon name={icons.moon}/>
    </CommandButton>
    <CommandButton command={:sound} class="ghost terse" aria-pressed={sound.is_on}>
      <Icon name={if sound.is_on { icons.volume_2 } else { icons.volume_x }}/>
    </CommandButton>
  </div>
}

view CommandButton(command: Command, children: view(), ...button) {
  <button
    disabled={not commands.is_possible(command)}
    on.click={commands.perform(command)}
    aria-label={command.label}
    data-tip={command.label}
    data-tip-keys={command.keys.upper_ascii().replace("MOD", "Ctrl/⌘").replace("SHIFT", "Shift")}
    ...
  >
    children()
    <span>{command.label}</span>
  </button>
}
