import test_tabs { css, open_tab, wait }
import ./address { Copier }
import ./page_helpers { LockedCopier, clearing, quiet_tab }

with test_tabs

// A command that's added later is taken to leave the tent alone, unless it's listed here.
const about_cords: List<Command> = [:snip_tightest, :rig_again, :pitch_afresh]
const about_drawing: List<Command> = [:undo, :redo, :new_tent]
const tools: List<Command> = [:pencil, :eraser, :scissors, :hand]

test "only a change of tool or of drawing drops a line that's half drawn" {
  set_time_limit(2m)
  tab = open_tab("/")
  tab.set_frame_rate(20)
  wait(1500ms)
  tab.finger_down(clearing, 120.0, 520.0)
  tab.finger_move(clearing, 120.0, 420.0)
  for command in Command.all.filter(command => not (tools + about_drawing).has(command)) {
    tab.press(command.keys)
    expect (command, tab.count(css(".wet-ink"))) == (command, 1)
  }

  // Nor does anything that another pointer does. These events are the mouse's.
  for event in ["pointerdown", "pointermove", "pointerleave", "pointerup", "pointercancel"] {
    tab.fire_event(clearing, event)
    expect (event, tab.count(css(".wet-ink"))) == (event, 1)
  }

  tab.finger_up()
  expect tab.count(css(".pole")) == 7 and tab.texts(css("dd"))[1] == "23.9 m"
}

test "no command takes a cord off or puts a snipped one back, unless that's its job"
    with Copier = LockedCopier {} {
  tab = quiet_tab()
  wait(1500ms)
  tab.click("Snip cord 2")
  for command in Command.all.filter(command => not (about_cords + about_drawing).has(command)) {
    tab.click(command.label)
    wait(500ms)
    left = [1, 2, 3, 4].filter(id => tab.is_visible("Snip cord {id}"))
    expect (command, left, tab.count(css(".cord"))) == (command, [1, 3], 2)
  }
}
