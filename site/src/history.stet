// The steps that Undo takes back and Redo takes again.
import extra/undo
import ./code { code_of }
import ./dye { Dye }
import ./ownership { Owner }
import ./stance { Stance }
import ./tent { Tent }
import ./tent_code { tent_code_of, tent_from }

// A tent that Undo or Redo can bring back. The drawing is a code, since finding the clips of a
// hundred sketches would hold up the page. One from the album has no stance beside its code.
pub data Memory { code: Text, stance: Stance? = none, owner: Owner = :you }

// A step is kept as what lies on its other side. For a change of color that's only the dye, so
// crossing it can't disturb the poles or the cords.
pub type Step = color(Dye) | tent(Memory)

// `latest` is the step that Undo would cross, and `others` has those before and after it.
pub type History { others: undo.History<Step?>, latest: Step? = none, is_sweeping: Bool = false }

// Starts with a step for each of the album's codes. There's no limit, or enough snips would push
// the drawings out.
pub fn History.new(album_codes: [Text]) -> History {
  var history = History { others: undo.History<Step?>.new(max_steps: Size.largest()) }
  for code in album_codes { history.record(:tent(Memory { code })) }
  history
}

pub fn History.can_undo(self) -> Bool { @others.can_undo() }

pub fn History.can_redo(self) -> Bool { @others.can_redo() }

// Each of these three is called just before its change is made.
pub fn History.begin_step(edit self, tent: Tent, owner: Owner) { @record(leaving(tent, owner)) }

pub fn History.begin_color(edit self, tent: Tent) { @record(:color(tent.sketch.dye)) }

// All that a sweep cuts is one step, unless another step or an Undo comes in the middle of it.
pub fn History.go_on_sweeping(edit self, tent: Tent, owner: Owner) {
  if not @is_sweeping { @begin_step(tent, owner) }
  @is_sweeping = true
}

pub fn History.end_sweep(edit self) { @is_sweeping = false }

fn History.record(edit self, take step: Step) {
  @others.record(replace(edit @latest, step))
  @end_sweep()
}

// These two are given the tent that's showing, and return what to change it to.
pub fn History.undo(edit self, tent: Tent, owner: Owner) -> Step? {
  step = try @cross_latest(tent, owner)
  @others.undo(edit @latest)
  step
}

pub fn History.redo(edit self, tent: Tent, owner: Owner) -> Step? {
  if @others.redo(edit @latest) { @cross_latest(tent, owner) } else { none }
}

// Returns what's on the other side of the latest step, and keeps this side in its place.
fn History.cross_latest(edit self, tent: Tent, owner: Owner) -> Step? {
  var step = try @latest.take()
  if step is :tent(memory) and dye_to_match(memory, tent) is some(dye) { step = :color(dye) }
  @latest = if step is :color(_) { :color(tent.sketch.dye) } else { leaving(tent, owner) }
  @end_sweep()
  step
}

fn leaving(tent: Tent, owner: Owner) -> Step {
  :tent(Memory { code: code_of(tent.sketch), stance: tent.stance(), owner })
}

// The album doesn't say which of its steps were colors. So one counts as a color if dyeing this
// tent would give the very code that the album has.
fn dye_to_match(memory: Memory, tent: Tent) -> Dye? {
  if memory.stance is not none { return none }
  dye = try tent_from(memory.code)?.tent.sketch.dye
  var recolored = copy tent
  recolored.set_dye(dye)
  if tent_code_of(recolored) == memory.code { dye } else { none }
}
