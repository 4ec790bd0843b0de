// A tent that's being pitched from a sketch: the poles spring out, cords go on one at a time, and
// at last it stands.
import ./anchors { best_anchor }
import ./cord { Cord }
import ./cords { Cords }
import ./motion { Motion, Surroundings, advanced, tick }
import ./poles { Poles }
import ./sketch { Sketch }

// A joint that's within this many centimeters of the drawing needs no cord.
pub const close_enough = 10.0

// These times are in ticks.
const wait_for_first_cord = 50
const wait_between_cords = 45
const wait_for_rest = 30

// The poles count as still below this speed, in centimeters a second.
const resting_speed = 3.0

// The camper steadies the poles while tying a cord, and otherwise they swing freely.
const steadied_drag = 14.0
const free_drag = 1.6

pub type Stage = rigging | pitched | snipped

pub type Tent {
  pub readonly poles: Poles,
  pub readonly cords: Cords = Cords(),
  pub readonly stage: Stage = :rigging,
  // The fabric goes on when the first rigging ends, and then stays on.
  pub readonly has_fabric: Bool = false,
  motion: Motion,
  ticks_to_wait: Int = wait_for_first_cord,
  ticks_still: Int = 0,
}

pub fn Tent.new(sketch: Sketch) -> Tent {
  Tent { poles: Poles(sketch.joints), motion: Motion(sketch) }
}

pub fn Tent.is_at_rest(self) -> Bool { @stage != :rigging and @ticks_still >= wait_for_rest }

// Moves everything on by one tick. This is the only way that a tent gains a cord.
pub fn Tent.advance(edit self) {
  spec had = (old @cords).tied.size

  // Cords go on one at a time, and each goes to the joint that's farthest from where it was drawn.
  claim had <= @cords.tied.size <= had + 1
  claim if @cords.tied.size > had { @poles.is_farthest(@cords.tied[had].joint) }

  // No cord is wasted on a joint that's close enough, and a snip is never undone unasked.
  claim if @cords.tied.size > had { @poles.stray(@cords.tied[had].joint) > close_enough }
  claim if old @stage != :rigging { @cords.tied.size == had and @stage == old @stage }

  drag = if @stage == :rigging and @ticks_to_wait > 0 { steadied_drag } else { free_drag }
  @cords.haul_in(tick)
  @motion = advanced(@motion, @cords.tied, Surroundings { drag })
  @poles.bend_toward(@motion.places)
  @ticks_still = if @motion.top_speed() < resting_speed { @ticks_still + 1 } else { 0 }
  if @stage == :rigging { @go_on_rigging() }
}

fn Tent.go_on_rigging(edit self) {
  if @ticks_to_wait > 0 {
    @ticks_to_wait -= 1
  } else if @cords.in_bag > 0
      and @poles.farthest() is some(joint)
      and @poles.stray(joint) > close_enough {
    tie_cord(edit @cords, @poles, joint)
    @ticks_to_wait = wait_between_cords
  } else if @ticks_still >= wait_for_rest {
    @stage = :pitched
    @has_fabric = true
  }
}

fn tie_cord(edit cords: Cords, poles: Poles, joint: Int) {
  proved require cords.in_bag > 0

  anchor = best_anchor(poles, joint)
  drawn = poles.drawn_places()
  length = poles.places[joint].distance_to(anchor.place(poles.places))
  cords.tie(joint, anchor, length, drawn[joint].distance_to(anchor.place(drawn)))
}

// A snip also stops the rigging, or the same cord would go straight back on.
pub fn Tent.snip(edit self, id: Int) -> Cord? {
  cord = try @cords.snip(id)
  @stage = :snipped
  @has_fabric = true
  @ticks_still = 0
  cord
}

pub fn Tent.rig_again(edit self) { @stage = :rigging }

// How far a cord is stretched, which is negative if it's slack.
pub fn Tent.stretch_of(self, cord: Cord) -> F64 { cord.stretch(@motion.places) }

pub fn Tent.tightest_cord(self) -> Cord? { @cords.tied.max_by(cord => @stretch_of(cord)) }
