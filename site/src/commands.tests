import test_tabs { css, open_tab, wait }
import ./page_helpers { LockedCopier }
import ./keeping { Copier }

with test_tabs

// A command that's added later is taken to leave the tent alone, unless it's listed here.
const about_cords: List<Command> = [:snip_tightest, :rig_again]
const about_drawing: List<Command> = [:undo, :redo, :new_tent]

test "no other command takes a cord off, or puts a snipped one back" with Copier = LockedCopier {} {
  tab = open_tab("/")
  tab.set_frame_rate(20)
  tab.click("Sound")
  wait(1500ms)
  tab.click("Snip cord 2")
  for command in Command.all.filter(command => not (about_cords + about_drawing).has(command)) {
    tab.click(command.label)
    wait(500ms)
    left = [1, 2, 3, 4].filter(id => tab.is_visible("Snip cord {id}"))
    expect (command, left, tab.count(css(".cord"))) == (command, [1, 3], 2)
  }
}
