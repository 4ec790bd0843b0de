// A tent that's being pitched from a sketch: the poles spring out, cords go on one at a time, and
// at last it stands.
import math { pi }
import ./anchors { best_anchor, is_in_doorway }
import ./closing { closing_among }
import ./cord { Cord }
import ./cords { Cords }
import ./dye { Dye }
import ./fabric { Door, door_in, panels_of }
import ./motion { Hand, Motion, Surroundings, advanced, tick }
import ./poles { Poles }
import ./sketch { Sketch }
import ./stance { Phase, Stance }
import ./toppling { teetering_poles }
import ./vector { Vector }

// A joint that's within this many centimeters of the drawing needs no cord.
pub const close_enough = 10.0

// These times are in ticks.
const wait_for_first_cord = 50
const wait_between_cords = 45
const wait_for_rest = 30
const gust_ticks = 300

// The poles count as still below this speed, in centimeters a second.
const resting_speed = 3.0

// Poles that are in balance move less than this many centimeters in this many ticks, and a falling
// one moves more. It's brief, since a tent can come to rest just before a straight pole buckles.
const balanced_drift = 1.0
const balance_ticks = 8

// The camper steadies the poles while tying a cord, and otherwise they swing freely.
const steadied_drag = 14.0
const free_drag = 1.6

const gust_strength = 9000.0

pub type Tent {
  pub readonly sketch: Sketch,
  pub readonly poles: Poles,
  pub readonly door: Door?,
  pub readonly cords: Cords = Cords(),
  pub readonly is_rigging: Bool = true,
  // The fabric goes on when the first rigging ends, and then stays on.
  pub readonly has_fabric: Bool = false,
  pub readonly hand: Hand? = none,
  // Whether it has been snipped, tugged or blown on, or has had a pole rubbed out.
  pub readonly is_played_with: Bool = false,
  // Any cord with a lower id was brought back, and not tied on.
  pub readonly first_new_id: Int = 1,
  motion: Motion,
  ticks_of_wind: Int = 0,
  ticks_to_wait: Int = wait_for_first_cord,
  ticks_still: Int = 0,
}
  // Lengths and strays are measured from the sketch's own joints.
  claim identical(@poles.joints, @sketch.joints)
  // The wait for the next cord is never over half a second.
  claim 0 <= @ticks_to_wait <= 60

pub fn Tent.new(sketch: Sketch) -> Tent {
  claim identical(result.sketch, sketch) and identical(result.poles.places, sketch.places())
  claim result.cords.tied.is_empty() and result.is_rigging and not result.is_played_with

  door = door_in(panels_of(sketch), sketch.places())
  Tent { sketch, poles: Poles(sketch.joints), door, motion: Motion(sketch) }
}

pub fn Tent.set_dye(edit self, dye: Dye) {
  claim @sketch.dye == dye and identical(self, Tent { ..old self, sketch: @sketch })
  claim identical(@sketch.lines, (old @sketch).lines)
    and identical(@sketch.clips, (old @sketch).clips)

  @sketch.dye = dye
}

pub fn Tent.is_at_rest(self) -> Bool { not @is_rigging and @ticks_still >= wait_for_rest }

pub fn Tent.stance(self) -> Stance {
  claim identical(result.cords, @cords) and identical(result.places, @simulated_places())
  claim (result.phase is :pitching | :rigging) == @is_rigging
  claim (result.phase == :resting) == @is_at_rest()

  Stance {
    phase: @phase(),
    cords: @cords,
    places: @motion.places,
    closing_clips: closing_among(@motion.fastenings),
    is_played_with: @is_played_with,
  }
}

fn Tent.phase(self) -> Phase {
  if @is_rigging {
    return if @has_fabric { :rigging } else { :pitching }
  }

  if @is_at_rest() { :resting } else { :swinging }
}

// Stands the tent as it once stood, with its poles still, and no hand or wind on them.
//
// Which clips are closing is measured from the places, and not taken from the stance's list. That
// doesn't say how far each has to go, and it leaves out some that would jolt: one that's a little
// out in mid-swing, any in an older link, and one that a rubbed-out pole has just made spare.
pub fn Tent.bring_back(edit self, stance: Stance) {
  claim identical(Stance { ..@stance(), closing_clips: stance.closing_clips }, stance)
    and identical(@cords, stance.cords)
  claim if @is_at_rest() { @has_fabric }
  claim @hand is none and not @is_in_gust()
  claim identical(@sketch, old @sketch) and identical(@door, old @door)

  @poles.bend_toward(stance.places)
  self = Tent {
    sketch: @sketch,
    poles: @poles,
    door: @door,
    cords: stance.cords,
    is_rigging: stance.phase is :pitching | :rigging,
    has_fabric: stance.phase != :pitching,
    is_played_with: stance.is_played_with,
    first_new_id: stance.cords.next_id,
    motion: Motion.still_at(@sketch, stance.places),
    ticks_still: if stance.phase == :resting { wait_for_rest } else { 0 },
  }

  // In a tent at rest, a clip is only out by as much as it takes to bear its load.
  if stance.phase != :resting { @motion.ease_clips() }
}

// Whether some pole stands on one tip, with nothing to hold it up.
pub fn Tent.is_teetering(self) -> Bool { not teetering_poles(@motion, @cords.tied).is_empty() }

pub fn Tent.is_in_balance(self) -> Bool {
  var later = copy self
  for _ in 0..balance_ticks { later.move_poles() }
  if later.is_teetering() { return false }
  List
    .filled_by(@poles.places.size, i => @poles.places[i].distance_to(later.poles.places[i]))
    .all(distance => distance < balanced_drift)
}

// Moves everything on by one tick. This is the only way that a tent gains a new cord.
pub fn Tent.advance(edit self) {
  spec had = (old @cords).tied.size

  // Cords go on one at a time, and each goes to the joint that's farthest from where it was drawn.
  claim had <= @cords.tied.size <= had + 1
  claim if @cords.tied.size > had { @poles.is_farthest(@cords.tied[had].joint) }

  // No cord is wasted on a joint that's close enough, and a snip is never undone unasked.
  claim if @cords.tied.size > had { @poles.stray(@cords.tied[had].joint) > close_enough }
  claim if not old @is_rigging { @cords.tied.size == had and not @is_rigging }

  // No stake is driven in the doorway.
  claim if @cords.tied.size > had { not is_in_doorway(@cords.tied[had].anchor, @door) }

  // Until the shape holds or the bag is empty, rigging goes on, and the next cord gets nearer.
  claim every joint in 0..@poles.joints.size {
    if old @is_rigging and (old @cords).in_bag > 0 and @poles.stray(joint) > close_enough {
      @is_rigging and (@cords.tied.size > had or @ticks_to_wait < old @ticks_to_wait)
    }
  }

  // A loose pole never comes to rest balanced on its tip.
  claim if @is_at_rest() { not @is_teetering() }

  // The older cords stay where they were tied, and the drawing stays as it was.
  claim @cords.keeps_ties_of(old @cords)
  claim identical(@sketch, old @sketch) and identical(@door, old @door)
  claim @is_played_with == old @is_played_with

  @move_poles()
  if @is_rigging { @go_on_rigging() }
}

fn Tent.move_poles(edit self) {
  drag = if @is_rigging and @ticks_to_wait > 0 { steadied_drag } else { free_drag }
  around = Surroundings { drag, wind: @wind(), hand: @hand }
  @cords.haul_in(tick)
  @motion = advanced(@motion, @cords.tied, around)
  @poles.bend_toward(@motion.places)

  is_still = @hand is none
    and not @is_in_gust()
    and @motion.top_speed() < resting_speed
    and not @is_teetering()
  @ticks_still = if is_still { @ticks_still + 1 } else { 0 }
  if @is_in_gust() { @ticks_of_wind -= 1 }
}

fn Tent.go_on_rigging(edit self) {
  if @ticks_to_wait > 0 {
    @ticks_to_wait -= 1
  } else if @cords.in_bag > 0
      and @poles.farthest() is some(joint)
      and @poles.stray(joint) > close_enough {
    tie_cord(edit @cords, @poles, joint, @door)
    @ticks_to_wait = wait_between_cords
  } else if @ticks_still >= wait_for_rest {
    @finish_rigging()
  }
}

fn Tent.finish_rigging(edit self) {
  @is_rigging = false
  @has_fabric = true
}

fn tie_cord(edit cords: Cords, poles: Poles, joint: Int, door: Door?) {
  proved require cords.in_bag > 0

  anchor = best_anchor(poles, joint, door)
  drawn = poles.drawn_places()
  length = poles.places[joint].distance_to(anchor.place(poles.places))
  cords.tie(joint, anchor, length, drawn[joint].distance_to(anchor.place(drawn)))
}

// A snip also stops the rigging, or the same cord would go straight back on.
pub fn Tent.snip(edit self, id: Int) -> Cord? {
  claim @cords.in_bag == (old @cords).in_bag + if result is none { 0 } else { 1 }
  claim identical(@cords.tied, (old @cords).tied.filter(cord => cord.id != id))
  claim identical(@sketch, old @sketch)
  claim if result is none { identical(self, old self) } else { not @is_rigging and @is_played_with }

  cord = try @cords.snip(id)
  @is_played_with = true
  @finish_rigging()
  @ticks_still = 0
  cord
}

// The other poles go on from where they are, as they do after a snip.
pub fn Tent.rub_out(edit self, pole: Int) {
  require 0 <= pole < @sketch.lines.size
  spec lines = (old @sketch).lines
  spec run = (old @sketch).run_of(pole)
  spec stood = old @simulated_places()

  // Every other line stays exactly as it was drawn, and its pole stays where it stood.
  claim identical(@sketch.lines, lines[..pole] + lines[pole + 1..])
    and @sketch.dye == (old @sketch).dye
  claim identical(@simulated_places(), stood[..run.start] + stood[run.end..])
  claim not @is_rigging and not @is_at_rest() and @has_fabric and @is_played_with

  // A cord stays on just if neither end was on that pole, and it isn't staked in the doorway.
  claim every cord in (old @cords).tied {
    is_on_pole = any joint in run.start..run.end {
      cord.joint == joint or cord.anchor == :joint(joint)
    }

    @cords.tied.any(kept => kept.id == cord.id)
      == not (is_on_pole or is_in_doorway(cord.anchor, @door))
  }

  // No cord is added, or jumps to another place, or changes its length.
  claim every kept in @cords.tied {
    any cord in (old @cords).tied {
      kept.id == cord.id
        and identical((kept.length, kept.final_length), (cord.length, cord.final_length))
        and identical(kept.ends(@simulated_places()), cord.ends(stood))
    }
  }

  claim every cord in @cords.tied { not is_in_doorway(cord.anchor, @door) }

  gone = @sketch.run_of(pole)
  var rest = Tent(@sketch.without_line(pole))
  cords = @cords.without_pole(gone, rest.door)
  places = gone.cut_from(@motion.places)
  rest.bring_back(Stance {
    phase: :swinging,
    cords,
    places,
    closing_clips: [],
    is_played_with: true,
  })

  rest.motion.velocities = gone.cut_from(@motion.velocities)
  rest.ticks_of_wind = @ticks_of_wind
  self = rest
}

pub fn Tent.is_in_shape(self) -> Bool { @poles.worst_stray() <= close_enough }

pub fn Tent.can_rig_again(self) -> Bool {
  not @is_rigging and @cords.in_bag > 0 and not (@is_at_rest() and @is_in_shape())
}

pub fn Tent.rig_again(edit self) {
  claim identical(self, Tent { ..old self, is_rigging: true })

  @is_rigging = true
}

// A tug stops the rigging too, or the whole bag would be spent on fighting the hand.
pub fn Tent.set_hand(edit self, hand: Hand?) {
  claim not @is_rigging and identical(@hand, hand) and @is_played_with
  claim identical(@cords, old @cords) and identical(@sketch, old @sketch)

  @finish_rigging()
  @hand = hand
  @is_played_with = true
  @ticks_still = 0
}

pub fn Tent.blow(edit self) {
  claim identical(self, Tent {
    ..old self,
    ticks_of_wind: @ticks_of_wind,
    ticks_still: 0,
    is_played_with: true,
  })

  @is_played_with = true
  @ticks_of_wind = gust_ticks
  @ticks_still = 0
}

pub fn Tent.is_in_gust(self) -> Bool { @ticks_of_wind > 0 }

// A gust swells and dies away, and buffets as it goes.
fn Tent.wind(self) -> F64 {
  share = F64(@ticks_of_wind) / F64(gust_ticks)
  gust_strength * (pi * share).sin() * (1.0 + 0.6 * (9.0 * pi * share).sin())
}

// How far a cord is stretched, which is negative if it's slack.
pub fn Tent.stretch_of(self, cord: Cord) -> F64 {
  claim if cord.force(@simulated_places()) returns force and force != Vector {} { result >= 0.0 }

  cord.stretch(@motion.places)
}

// The places that the cords' forces are worked out from.
pub spec fn Tent.simulated_places(self) -> [Vector] { @motion.places }

pub fn Tent.tightest_cord(self) -> Cord? { @cords.tied.max_by(cord => @stretch_of(cord)) }
