// Shuffled sessions at the page, for the tests that a rule holds whatever is done.
import random
import test_tabs { BrowserTab }
import ./dye { Dye }
import ./page_helpers { link_to_mast }
import ./samples { Sample }

pub type SessionStep =
  | borrow(Sample)
  | recolor(Dye)
  | clear
  | undo
  | redo
  | follow_link
  | reload
  | wander
  | play

// Each kind of step comes twice. A page is slow to load, so just a few such sessions are tried.
pub fn shuffled_steps(edit rng: random.Rng) -> List<SessionStep> {
  var steps = List<SessionStep>()
  for _ in 0..2 {
    steps.extend([:borrow(Sample.all[rng.below(6)]), :recolor(Dye.all[rng.below(6)])])
    steps.extend([:clear, :undo, :redo, :follow_link, :reload, :wander, :play])
  }

  rng.shuffle(edit steps)
  steps
}

pub fn take_step(tab: BrowserTab, step: SessionStep, page: Str = "/") {
  match step {
    :borrow(sample) => tab.click(sample.label)
    :recolor(dye) => tab.click(dye.label)
    :clear => tab.press("n")
    :undo => tab.press("ctrl+z")
    :redo => tab.press("ctrl+shift+z")
    :follow_link => tab.visit(page + link_to_mast[1..])
    :reload => tab.reload()
    :play => for key in ["g", "p", "g"] { tab.press(key) }
    :wander => {
      tab.visit("{page}#heather.a0g8a0fk")
      tab.back()
      tab.forward()
      tab.back()
    }
  }
}
