// The physics. Each joint is a bead, and everything that acts on it is a spring. The springs are
// stiff, so time moves in very small steps. Forces are measured by how fast they would accelerate
// an ordinary bead, in centimeters and seconds.
import ./campsite
import ./clips { Clip, Spot }
import ./cord { Cord, pull }
import ./sketch { Sketch }
import ./vector { Vector }

pub const tick = 1.0 / 120.0
const steps_per_tick = 60
const step = tick / F64(steps_per_tick)

const link_stiffness = 2e7
const clip_stiffness = 2e7
const bend_stiffness = 1.5e8
const peg_stiffness = 3e5

const hand_stiffness = 8e3
const hand_strength = 8e5

const gravity = 600.0
const pole_friction = 40.0
const ground_friction = 25.0

// The rate at which a link takes up its stretch, per second. If this were more than the drag, it
// would feed the poles' vibrations.
const take_up_rate = 1.5

pub data Bead {
  drawn: Vector,
  link: F64,            // The length of the link to the next bead, or zero at the end of a pole.
  taken_up: F64 = 0.0,  // How much that link's spring has been shortened to bear its load.
  mass: F64,
  is_pegged: Bool,
  is_beside_peg: Bool,
}

// A hand that has hold of a joint, and pulls it toward `place`.
pub data Hand { joint: Int, place: Vector }

// What acts on the poles from outside. `drag` is the rate at which they lose speed, per second, and
// `wind` is a force to the right on every bead.
pub data Surroundings { drag: F64, wind: F64 = 0.0, hand: Hand? = none }

pub data Motion {
  places: List<Vector>,
  velocities: List<Vector>,
  forces: List<Vector>,
  beads: List<Bead>,
  clips: List<Clip>,
}

pub fn Motion.new(sketch: Sketch) -> Motion {
  zeros = List.filled(sketch.joints.size, Vector {})
  Motion {
    places: sketch.places(),
    velocities: zeros,
    forces: zeros,
    beads: beads_of(sketch),
    clips: sketch.clips,
  }
}

fn beads_of(sketch: Sketch) -> List<Bead> {
  joints = sketch.joints
  List.filled_by(joints.size, i => {
    joint = joints[i]
    neighbors = [i - 1, i + 1].filter(j => joints.get(j)?.pole == joint.pole)
    links = neighbors.map(j => joint.drawn.distance_to(joints[j].drawn))
    clips =
      sketch.clips.sum(clip => [clip.first, clip.second].count(spot => 0 <= i - spot.joint <= 1))
    Bead {
      drawn: joint.drawn,
      link: if neighbors.has(i + 1) { links[links.size - 1] } else { 0.0 },
      mass: steady_mass(links, clips),
      is_pegged: joint.is_pegged(),
      is_beside_peg: neighbors.any(j => joints[j].is_pegged()),
    }
  })
}

// A bead that's too light for its springs overshoots further at each step, and the tent explodes.
// So one that has clips on it, or short links to bend, is made heavier.
fn steady_mass(links: [F64], clips: Int) -> F64 {
  stiffness = links.sum(length => 2.0 * link_stiffness + 8.0 * bend_stiffness / (length * length))
  max(1.0, (stiffness + 2.0 * clip_stiffness * F64(clips)) * step * step / 2.0)
}

pub fn Motion.top_speed(self) -> F64 {
  @velocities.map(velocity => velocity.length()).max() else 0.0
}

// Returns the motion one tick later. The page runs this as Wasm, since it's most of the work.
export fn advanced(take motion: Motion, cords: [Cord], around: Surroundings) -> Motion {
  motion.advance(cords, around)
  motion
}

fn Motion.advance(edit self, cords: [Cord], around: Surroundings) {
  for _ in 0..steps_per_tick {
    @add_pole_forces()
    for i in 0..@clips.size { @add_clip_force(@clips[i]) }
    for cord in cords { @add_cord_force(cord) }
    if around.hand is some(hand) { @add_hand_force(hand) }
    @move_beads(around)
  }

  @take_up_stretch()
}

// A spring gives a little under load, but the pole that's shown doesn't. Along a whole pole the
// difference would add up, and pull its foot off its peg.
fn Motion.take_up_stretch(edit self) {
  for i in 0..@beads.size {
    if @beads[i].link == 0.0 { continue }
    stretch = @places[i].distance_to(@places[i + 1]) - @beads[i].link
    @beads[i].taken_up += stretch * take_up_rate * tick
  }
}

fn Motion.add_pole_forces(edit self) {
  var behind = Vector {}, length_behind = 0.0
  for i, bead in @beads {
    if bead.link == 0.0 { continue }
    gap = @places[i + 1] - @places[i]
    length = max(gap.length(), 0.001)
    ahead = gap / length
    tension = ahead * (link_stiffness * (length - bead.link + bead.taken_up))
    @forces[i] += tension
    @forces[i + 1] -= tension

    if i > 0 and @beads[i - 1].link > 0.0 {
      torque = bend_stiffness * bend_between(behind, ahead)
      on_previous = behind.turned_left() * (torque / length_behind)
      on_next = ahead.turned_left() * (torque / length)
      @forces[i - 1] += on_previous
      @forces[i] -= on_previous + on_next
      @forces[i + 1] += on_next
    }

    behind = ahead
    length_behind = length
  }
}

// This is close to the angle between two directions, and much cheaper to work out. It fades to
// nothing at a complete fold, where it would otherwise flip its sign at every step and buzz.
fn bend_between(behind: Vector, ahead: Vector) -> F64 {
  bend = min((ahead - behind).length(), 3.0 * (ahead + behind).length())
  if behind.cross(ahead) < 0.0 { -bend } else { bend }
}

fn Motion.add_clip_force(edit self, clip: Clip) {
  force = pull(clip.second.place(@places) - clip.first.place(@places), clip.gap, clip_stiffness)
  @push(clip.first, force)
  @push(clip.second, -force)
}

fn Motion.push(edit self, spot: Spot, force: Vector) {
  @forces[spot.joint] += force * (1.0 - spot.share)
  if spot.share > 0.0 { @forces[spot.joint + 1] += force * spot.share }
}

fn Motion.add_cord_force(edit self, cord: Cord) {
  force = cord.force(@places)
  @forces[cord.joint] += force
  if cord.anchor is :joint(other) { @forces[other] -= force }
}

fn Motion.add_hand_force(edit self, hand: Hand) {
  force = (hand.place - @places[hand.joint]) * hand_stiffness
  @forces[hand.joint] += force * (hand_strength / max(force.length(), hand_strength))
}

fn Motion.move_beads(edit self, around: Surroundings) {
  for i, bead in @beads {
    // Friction between neighbors stills a pole's fine shivers, and lets its big swings go on.
    if bead.link > 0.0 {
      friction = (@velocities[i + 1] - @velocities[i]) * pole_friction
      @forces[i] += friction
      @forces[i + 1] -= friction
    }

    // A peg grips the pole like a socket, so a lone pole stands up instead of toppling.
    if bead.is_beside_peg { @forces[i] += (bead.drawn - @places[i]) * peg_stiffness }

    if not bead.is_pegged {
      force = @forces[i] + Vector(around.wind, gravity)
      @velocities[i] += (force / bead.mass - @velocities[i] * around.drag) * step
      @places[i] += @velocities[i] * step
      keep_in_clearing(edit @places[i], edit @velocities[i])
    }

    @forces[i] = Vector {}
  }
}

fn keep_in_clearing(edit place: Vector, edit velocity: Vector) {
  if not campsite.bough <= place.y <= campsite.ground {
    place.y = place.y.clamp(campsite.bough, campsite.ground)
    velocity = Vector(velocity.x * (1.0 - ground_friction * step), 0.0)
  }

  if not campsite.left_tree <= place.x <= campsite.right_tree {
    place.x = place.x.clamp(campsite.left_tree, campsite.right_tree)
    velocity.x = 0.0
  }
}
