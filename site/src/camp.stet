// The page's state: the tent, which holds the sketch that it's pitched from.
import router
import extra/undo
import widgets/toasts
import ./album { album_size }
import ./code { code_of, sketch_from }
import ./dye { Dye }
import ./fabric { panels_of }
import ./keeping
import ./motion { Hand, tick }
import ./samples { Sample }
import ./sketch { Sketch }
import ./sound
import ./tent { Tent }
import ./twang { Twang }
import ./vector { Vector }

// A hidden tab gets no frames, and a slow device can't catch up, so a longer gap counts as this.
const longest_frame = 0.05

pub var tent = Tent(own_sketch())
pub var history = history_of(keeping.earlier_codes())

// The snips that are still ringing.
pub var twangs: List<Twang> = []
var snips = 0

pub live sketch = @tent.sketch
pub live drawn = @sketch.places()
pub live panels = panels_of(@sketch)

// The id of the cord that's marked, which is the one that Snip tightest cuts.
pub live tightest = @tent.tightest_cord()?.id

fn own_sketch() -> Sketch { keeping.saved_sketch() else Sample.whale.sketch() }

// The steps are codes, since finding the clips of a hundred sketches would hold up the page.
fn history_of(codes: [Text]) -> undo.History<Text> {
  var steps = undo.History<Text>.new(max_steps: album_size)
  for code in codes { steps.record(code) }
  steps
}

pub fn draw(stroke: [Vector]) {
  var larger = copy @sketch
  larger.add_stroke(stroke)
  pitch(larger)
}

pub fn pitch(take new_sketch: Sketch) {
  switch_to(new_sketch)
  keeping.save(@sketch)
}

// Any change to the poles puts every cord back in the bag, since the old ones may not be needed.
fn switch_to(take new_sketch: Sketch) {
  if new_sketch != @sketch { @history.record(code_of(@sketch)) }
  @tent = Tent(new_sketch)
}

// This hears each Back, Forward or pasted link, even if the address is the same as before. It
// doesn't hear an address that the page writes itself, which is only there to be copied.
task follow_address {
  loop {
    if not open_address() {
      toasts.show("That link is damaged, so its tent can't be pitched.", kind: :warning)
    }

    await Window.wait_for(["popstate"])
  }
}

// Back from another site may wake the page just as it was left, without loading it.
task follow_return {
  loop {
    await Window.wait_for(["pageshow"])
    _ = open_address()
  }
}

// Returns false if the address has a damaged link. This saves nothing, so a tent from a link
// doesn't replace your own until you change it.
fn open_address() -> Bool {
  keeping.read_again()
  shared_sketch = sketch_from(router.fragment())
  wanted = shared_sketch else own_sketch()
  if wanted != @sketch { switch_to(wanted) }
  shared_sketch is not none or router.fragment().is_empty()
}

pub fn choose_dye(dye: Dye) {
  if dye == @sketch.dye { return }
  @history.record(code_of(@sketch))
  @tent.set_dye(dye)
  keeping.save(@sketch)
}

pub fn go_back() {
  var code = code_of(@sketch)
  if @history.undo(edit code) { restore(code) }
}

pub fn go_forward() {
  var code = code_of(@sketch)
  if @history.redo(edit code) { restore(code) }
}

fn restore(code: Str) {
  restored = sketch_from(code) else {
    toasts.show("That drawing is damaged, so it can't be brought back.", kind: :warning)
    return
  }

  if restored.lines == @sketch.lines { @tent.set_dye(restored.dye) } else { @tent = Tent(restored) }
  keeping.save(@sketch)
}

pub fn snip(id: Int) {
  cord = @tent.snip(id) else return
  (from, to) = (@tent.poles.places[cord.joint], cord.anchor.place(@tent.poles.places))
  @snips += 1
  ring(Twang { id: @snips, from, to, stretch: @tent.stretch_of(cord) })
}

action ring(twang: Twang) {
  overlap if running

  @twangs.push(twang)
  sound.play(twang)
  await sleep(2s)
  @twangs.retain(other => other.id != twang.id)
}

pub fn snip_tightest() {
  if @tightest is some(id) { snip(id) }
}

// The hand lets go, or the whole bag would be spent on fighting it.
pub fn rig_again() {
  let_go()
  @tent.rig_again()
}

pub fn grab(joint: Int, place: Vector) { @tent.set_hand(Hand { joint, place }) }

pub fn tug_toward(place: Vector) {
  if @tent.hand is some(hand) { @tent.set_hand(Hand { ..hand, place }) }
}

pub fn let_go() {
  if @tent.hand is not none { @tent.set_hand(none) }
}

pub fn blow() { @tent.blow() }

task simulate {
  run while not @tent.is_at_rest()

  var last_frame = await Window.next_frame(), seconds_owed = 0.0
  loop {
    now = await Window.next_frame()
    seconds_owed += min((now - last_frame) / 1000.0, longest_frame)
    last_frame = now
    while seconds_owed >= tick and not @tent.is_at_rest() {
      @tent.advance()
      seconds_owed -= tick
    }
  }
}
