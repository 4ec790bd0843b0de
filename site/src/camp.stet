// The tent that's showing, and everything that can be done to it.
import widgets/toasts
import ./dye { Dye }
import ./fabric { panels_of }
import ./history { History, Memory, Step }
import ./keeping
import ./motion { Hand }
import ./ownership { Owner }
import ./ringing
import ./samples { Sample }
import ./sketch { Sketch }
import ./tent { Tent }
import ./tent_code { Opened, tent_code_of, tent_from }
import ./vector { Vector }

pub var tent = own_tent().tent
pub var history = History(keeping.stored_album().codes)

pub live sketch = @tent.sketch
pub live drawn = @sketch.places()
pub live panels = panels_of(@sketch)

// The id of the cord that's marked, which is the one that Snip tightest cuts.
pub live tightest = @tent.tightest_cord()?.id

pub fn own_tent() -> Opened {
  tent_from(keeping.latest_tent()) else Opened { tent: Tent(Sample.whale.sketch()) }
}

fn begin_step() { @history.begin_step(@tent, ownership.owner) }

pub fn draw(stroke: [Vector]) {
  var larger = copy @sketch
  larger.add_stroke(stroke)
  switch_to(larger)
  ownership.keep(@tent, :edited)
}

pub fn rub_out(pole: Int) {
  begin_step()
  @tent.rub_out(pole)
  ownership.keep(@tent, :edited)
}

pub fn pitch(take new_sketch: Sketch) {
  switch_to(new_sketch)
  ownership.keep(@tent, :replaced)
}

// A new drawing puts every cord back in the bag, since the old ones may not be needed.
fn switch_to(take new_sketch: Sketch) {
  if new_sketch != @sketch or @tent.is_played_with { begin_step() }
  @tent = Tent(new_sketch)
}

pub fn choose_dye(dye: Dye) {
  if dye == @sketch.dye { return }
  @history.begin_color(@tent)
  recolor(dye)
}

fn recolor(dye: Dye) {
  @tent.set_dye(dye)
  ownership.keep(@tent, :edited)
}

pub fn go_back() {
  if @history.undo(@tent, ownership.owner) is some(step) { cross(step) }
}

pub fn go_forward() {
  if @history.redo(@tent, ownership.owner) is some(step) { cross(step) }
}

fn cross(step: Step) {
  match step {
    :color(dye) => recolor(dye)
    :tent(memory) => restore(memory)
  }
}

fn restore(memory: Memory) {
  var opened = tent_from(memory.code) else {
    toasts.show("That drawing is damaged, so it can't be brought back.", kind: :warning)
    return
  }

  if memory.stance is some(stance) { opened.tent.bring_back(stance) }
  is_same_sketch = opened.tent.sketch == @sketch
  show(opened)
  ownership.return_to(@tent, memory.owner, is_same_sketch)
}

// This saves nothing, so a tent from a link doesn't replace your own until you change it.
pub fn visit(take wanted: Opened, owner: Owner) {
  is_showing = tent_code_of(wanted.tent) == tent_code_of(@tent)
  if not is_showing { begin_step() }
  if not is_showing or wanted.flaw is not none { show(wanted) }
  ownership.arrive_at(owner)
}

fn show(take opened: Opened) {
  if opened.flaw is some(flaw) {
    toasts.show("That tent is pitched afresh, since {flaw.reason}.", kind: :warning)
  }

  @tent = opened.tent
}

pub fn snip(id: Int) {
  if not is_tied(id) { return }
  begin_step()
  cut(id)
}

pub fn begin_sweep() { @history.end_sweep() }

pub fn sweep_through(id: Int) {
  if not is_tied(id) { return }
  @history.go_on_sweeping(@tent, ownership.owner)
  cut(id)
}

fn is_tied(id: Int) -> Bool { @tent.cords.tied.any(cord => cord.id == id) }

fn cut(id: Int) {
  cord = @tent.snip(id) else panic("the cord isn't on the tent")
  ringing.start(cord, @tent)
  ownership.keep(@tent, :played)
}

pub fn snip_tightest() {
  if @tightest is some(id) { snip(id) }
}

// The hand lets go, or the whole bag would be spent on fighting it.
pub fn rig_again() {
  let_go()
  begin_step()
  @tent.rig_again()
  ownership.keep(@tent, :played)
}

pub fn pitch_afresh() {
  is_step = @tent.is_played_with
  switch_to(@sketch)
  if is_step { ownership.keep(@tent, :played) }
}

pub fn grab(joint: Int, place: Vector) {
  @tent.set_hand(Hand { joint, place })
  ownership.keep(@tent, :played)
}

pub fn tug_toward(place: Vector) {
  if @tent.hand is some(hand) { @tent.set_hand(Hand { ..hand, place }) }
}

pub fn let_go() {
  if @tent.hand is not none { @tent.set_hand(none) }
}

pub fn blow() {
  @tent.blow()
  ownership.keep(@tent, :played)
}

pub fn advance() {
  @tent.advance()
  if @tent.is_at_rest() and @tent.is_played_with { ownership.keep(@tent, :settled) }
}
