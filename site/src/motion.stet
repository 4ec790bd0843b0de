// The physics. Each joint is a bead, and everything that acts on it is a spring, apart from the
// rigid links to its neighbors. The springs are stiff, so time moves in very small steps. Forces
// are measured by how fast they would accelerate an ordinary bead, in centimeters and seconds.
import ./campsite
import ./clips { Clip, Spot }
import ./closing { Fastening }
import ./cord { Cord, pull }
import ./joints { Joint, runs_of }
import ./run { Run }
import ./sketch { Sketch }
import ./toppling { topple }
import ./vector { Vector }

pub const tick = 1.0 / 120.0
const steps_per_tick = 40
const step = tick / F64(steps_per_tick)

const clip_stiffness = 4e7
const bend_stiffness = 1.5e8
const peg_stiffness = 3e5

const hand_stiffness = 8e3
const hand_strength = 8e5

const gravity = 600.0
const pole_friction = 40.0
const clip_friction = 300.0
const ground_friction = 25.0

// A touch's clip can be all that holds a tiny scribble as it whips straight, so it's stiffer. Its
// push changes direction whenever its ends pass each other, and would keep it buzzing without more
// friction. Both numbers were found by trial.
const touch_stiffness = 8e7
const touch_friction = 1500.0

// A link leaves about this share of its stretch for the next step. Without that, one between two
// pegs could have any tension at all.
const link_give = 1e-3

// A pole that lay perfectly flat couldn't buckle, however hard a cord drew its ends together. So
// every few beads there's a ferrule, which holds it this far off the ground and the trees.
const ferrule_clearance = 0.05
const beads_per_ferrule = 5

// A short run of pole between two pegs can be pressed flat, where it works like a toggle clamp. Its
// links then pull so hard that an ordinary bead would be flung from side to side forever.
const wedged_links = 3
const wedged_mass = 20.0

pub data Bead {
  drawn: Vector,
  link: F64,      // The length of the link to the next bead, or zero at the end of a pole.
  mobility: F64,  // One over the bead's mass, or zero if it's pegged.
  clearance: F64,
  is_beside_peg: Bool,
  // On each axis this is one, or zero while the bead is pressed against the ground or a tree.
  freedom: Vector = Vector(1.0, 1.0),
}

// What one step works out about the link from a bead to the next. At the end of a pole it's all
// zeros, so nothing passes from one pole to another.
data Strain {
  direction: Vector = Vector {},
  stretch: F64 = 0.0,
  // The link pulls with this impulse, and also with a share of the next link's.
  impulse: F64 = 0.0,
  share_of_next: F64 = 0.0,
}

// A hand that has hold of a joint, and pulls it toward `place`.
pub data Hand { joint: Int, place: Vector }

// What acts on the poles from outside. `drag` is the rate at which they lose speed, per second, and
// `wind` is a force to the right on every bead.
pub data Surroundings { drag: F64, wind: F64 = 0.0, hand: Hand? = none }

pub data Motion {
  places: List<Vector>,
  velocities: List<Vector>,
  forces: List<Vector>,
  beads: List<Bead>,
  poles: List<Run>,
  fastenings: List<Fastening>,
}

pub fn Motion.new(sketch: Sketch) -> Motion {
  zeros = List.filled(sketch.joints.size, Vector {})
  poles = runs_of(sketch.joints)
  Motion {
    places: sketch.places(),
    velocities: zeros,
    forces: zeros,
    beads: poles.flat_map(pole => beads_of(pole, sketch)),
    poles,
    fastenings: sketch.clips.map(clip => Fastening { clip }),
  }
}

// The poles held still at `places`. A bead that's against the ground or a tree starts out pressed
// there, or a heavily loaded one would jolt.
pub fn Motion.still_at(sketch: Sketch, places: [Vector]) -> Motion {
  claim identical(result.places, places)

  var motion = Motion(sketch)
  for i, edit bead in motion.beads {
    (place, margin) = (places[i], bead.clearance + 0.001)
    if min(place.x - campsite.left_tree, campsite.right_tree - place.x) < margin {
      bead.freedom.x = 0.0
    }

    if min(place.y - campsite.bough, campsite.ground - place.y) < margin { bead.freedom.y = 0.0 }
  }

  Motion { ..motion, places }
}

pub fn Motion.ease_clips(edit self) {
  @fastenings = @fastenings.map(fastening => Fastening.eased(fastening.clip, @places))
}

fn beads_of(pole: Run, sketch: Sketch) -> List<Bead> {
  joints = sketch.joints
  List.filled_by(pole.end - pole.start, along => {
    i = pole.start + along
    joint = joints[i]
    neighbors = [i - 1, i + 1].filter(j => pole.has(j))
    links = neighbors.map(j => joint.drawn.distance_to(joints[j].drawn))
    grip = sketch.clips.sum(clip => {
      stiffness_of(clip) * F64([clip.first, clip.second].count(spot => 0 <= i - spot.joint <= 1))
    })

    mass = max(steady_mass(links, grip), if is_wedged(joints, pole, i) { wedged_mass } else { 1.0 })
    has_ferrule = i % beads_per_ferrule == 0 and not joint.is_pegged()
    Bead {
      drawn: joint.drawn,
      link: if neighbors.has(i + 1) { links[links.size - 1] } else { 0.0 },
      mobility: if joint.is_pegged() { 0.0 } else { 1.0 / mass },
      clearance: if has_ferrule { ferrule_clearance } else { 0.0 },
      is_beside_peg: neighbors.any(j => joints[j].is_pegged()),
    }
  })
}

fn stiffness_of(clip: Clip) -> F64 {
  if clip.is_touch { touch_stiffness } else { clip_stiffness }
}

// A bead that's too light for its springs overshoots further at each step, and the tent explodes.
// So one that has clips on it, or short links to bend, is made heavier.
fn steady_mass(links: [F64], grip: F64) -> F64 {
  stiffness = links.sum(length => 8.0 * bend_stiffness / (length * length))
  (stiffness + 2.0 * grip) * step * step / 2.0
}

// Whether a joint's own pole is pegged close by on both sides of it.
fn is_wedged(joints: [Joint], pole: Run, i: Int) -> Bool {
  behind = joints[max(i - wedged_links, pole.start)..i]
  ahead = joints[i + 1..min(i + 1 + wedged_links, pole.end)]
  [behind, ahead].all(side => side.any(other => other.is_pegged()))
}

pub fn Motion.top_speed(self) -> F64 {
  @velocities.map(velocity => velocity.length()).max() else 0.0
}

// Returns the motion one tick later. The page runs this as Wasm, since it's most of the work.
export fn advanced(take motion: Motion, cords: [Cord], around: Surroundings) -> Motion {
  motion.advance(cords, around)
  motion
}

fn Motion.advance(edit self, cords: [Cord], around: Surroundings) {
  var strains = List.filled(@beads.size, Strain {})
  for _ in 0..steps_per_tick {
    @add_pole_forces(edit strains)
    for i in 0..@fastenings.size {
      @fastenings[i].tighten(step)
      @add_clip_force(@fastenings[i].clip, @fastenings[i].gap())
    }

    for cord in cords { cord.add_forces(@places, edit @forces) }
    if around.hand is some(hand) { @add_hand_force(hand) }
    @accelerate_beads(around)
    @hold_links(edit strains)
    @move_beads()
  }

  topple(edit self, cords)
}

// Adds the forces that straighten the poles, and measures each link on the way.
fn Motion.add_pole_forces(edit self, edit strains: [Strain]) {
  var behind = Vector {}, lever_behind = Vector {}
  for i, bead in @beads {
    if bead.link == 0.0 { continue }
    gap = @places[i + 1] - @places[i]
    length = max(gap.length(), 0.001)
    per_length = 1.0 / length
    ahead = gap * per_length
    lever = ahead.turned_left() * per_length
    strains[i].direction = ahead
    strains[i].stretch = length - bead.link

    if i > 0 and @beads[i - 1].link > 0.0 {
      torque = bend_stiffness * bend_between(behind, ahead)
      @forces[i - 1] += lever_behind * torque
      @forces[i] -= (lever_behind + lever) * torque
      @forces[i + 1] += lever * torque
    }

    behind = ahead
    lever_behind = lever
  }
}

// This is close to the angle between two directions, and much cheaper to work out. It fades to
// nothing at a complete fold, where it would otherwise flip its sign at every step and buzz.
fn bend_between(behind: Vector, ahead: Vector) -> F64 {
  bend = min((ahead - behind).length(), 3.0 * (ahead + behind).length())
  if behind.cross(ahead) < 0.0 { -bend } else { bend }
}

fn Motion.add_clip_force(edit self, clip: Clip, gap: F64) {
  apart = clip.second.place(@places) - clip.first.place(@places)
  var grip = pull(apart, gap, stiffness_of(clip))
  if clip.is_touch { grip += prop(apart, gap) }

  // Without friction, a pole could rattle in its clip forever.
  slip = clip.second.place(@velocities) - clip.first.place(@velocities)
  force = grip + slip * (if clip.is_touch { touch_friction } else { clip_friction })
  @push(clip.first, force)
  @push(clip.second, -force)
}

// The force on one end of a touch's clip that's pressed shorter than `gap`.
fn prop(apart: Vector, gap: F64) -> Vector {
  span = max(apart.length(), 0.001)
  apart * (touch_stiffness * min(span - gap, 0.0) / span)
}

fn Motion.push(edit self, spot: Spot, force: Vector) {
  @forces[spot.joint] += force * (1.0 - spot.share)
  if spot.share > 0.0 { @forces[spot.joint + 1] += force * spot.share }
}

fn Motion.add_hand_force(edit self, hand: Hand) {
  force = (hand.place - @places[hand.joint]) * hand_stiffness
  @forces[hand.joint] += force * (hand_strength / max(force.length(), hand_strength))
}

fn Motion.accelerate_beads(edit self, around: Surroundings) {
  for i, bead in @beads {
    // Friction between neighbors stills a pole's fine shivers, and lets its big swings go on.
    if bead.link > 0.0 {
      friction = (@velocities[i + 1] - @velocities[i]) * pole_friction
      @forces[i] += friction
      @forces[i + 1] -= friction
    }

    // A peg grips the pole like a socket, so a lone pole stands up instead of toppling.
    if bead.is_beside_peg { @forces[i] += (bead.drawn - @places[i]) * peg_stiffness }

    // A heavy bead is harder to push, but falls as fast as a light one.
    var acceleration = (@forces[i] + Vector(around.wind, 0.0)) * bead.mobility
    if bead.mobility > 0.0 { acceleration.y += gravity }
    @velocities[i] += (acceleration - @velocities[i] * around.drag) * step
    @forces[i] = Vector {}
  }
}

// Has each link pull or push on its beads just enough to end this step at its drawn length. A
// spring wouldn't do, since the pole that's shown doesn't give at all. Along a whole pole the
// difference would add up, and pull it off its pegs and out of its clips.
//
// A link only disturbs the two beside it, so one sweep each way settles them all. That's Thomas's
// algorithm for a tridiagonal system.
fn Motion.hold_links(edit self, edit strains: [Strain]) {
  var inertia = 0.0  // The impulse that changes a link's rate of stretch by 1 cm a second.
  for i, bead in @beads {
    if bead.link == 0.0 { continue }
    direction = strains[i].direction
    next = @beads[i + 1]
    (free_here, free_next) = (direction * bead.freedom, direction * next.freedom)
    var rate = free_next.dot(@velocities[i + 1]) - free_here.dot(@velocities[i])
    rate += strains[i].stretch * (1.0 / step)
    var mobility = direction.dot(free_here * bead.mobility + free_next * next.mobility) + link_give
    if i > 0 {
      edit behind = strains[i - 1]
      coupling = bead.mobility * free_here.dot(behind.direction)
      behind.share_of_next = coupling * inertia
      rate += coupling * behind.impulse
      mobility -= coupling * coupling * inertia
    }

    inertia = 1.0 / mobility
    strains[i].impulse = rate * inertia
  }

  var impulse = 0.0
  for i, bead in reverse @beads {
    if bead.link == 0.0 { continue }
    impulse = strains[i].impulse + strains[i].share_of_next * impulse
    @velocities[i] += strains[i].direction * (impulse * bead.mobility)
    @velocities[i + 1] -= strains[i].direction * (impulse * @beads[i + 1].mobility)
  }
}

fn Motion.move_beads(edit self) {
  for i, edit bead in @beads {
    edit place = @places[i]
    edit velocity = @velocities[i]
    (left, right) = (campsite.left_tree + bead.clearance, campsite.right_tree - bead.clearance)
    (top, bottom) = (campsite.bough + bead.clearance, campsite.ground - bead.clearance)
    move_between(left, right, edit place.x, edit velocity.x, edit bead.freedom.x)
    move_between(top, bottom, edit place.y, edit velocity.y, edit bead.freedom.y)
    if bead.freedom.y == 0.0 { velocity.x *= 1.0 - ground_friction * step }
  }
}

// Moves a bead on one axis. One that's coming away from a limit waits for a step, since its links
// have counted on it to stay.
fn move_between(low: F64, high: F64, edit place: F64, edit velocity: F64, edit freedom: F64) {
  wanted = place + velocity * step
  is_clear = low <= wanted <= high
  if is_clear and freedom == 1.0 {
    place = wanted
    return
  }

  if not is_clear { place = wanted.clamp(low, high) }
  velocity = 0.0
  freedom = if is_clear { 1.0 } else { 0.0 }
}
