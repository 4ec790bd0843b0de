// Turns the track of a pointer into the joints of a pole.
import ./campsite { confine, ground_below, height_of }
import ./vector { Vector }

const link_length = 20.0
const shortest_link = 10.0
const longest_link = 60.0
const shortest_stroke = 40.0

// A joint that's this near the ground was meant to touch it, and an end is given more leeway.
const joint_snap = 10.0
const end_snap = 22.0

// The joints of one pole, as it was drawn.
pub type Line = List<Vector> where is_line(it)

fn is_line(joints: [Vector]) -> Bool {
  joints.size >= 2
    and joints.all(joint => confine(joint) == joint)
    and link_lengths(joints).all(length => shortest_link <= length <= longest_link)
}

pub fn link_lengths(points: [Vector]) -> List<F64> {
  List.filled_by(max(points.size - 1, 0), i => points[i].distance_to(points[i + 1]))
}

// Returns none if too little of the stroke is above the ground to make a pole.
pub fn line_along(stroke: [Vector]) -> Line? {
  track = with_ends_grounded(try above_ground(stroke))
  length = link_lengths(track).sum()
  if length < shortest_stroke { return none }

  links = (length / link_length).round().to_int_clamped()
  joints = pegged(evenly_spaced(track, links), track)
  Line.of(without_crowding(smoothed(joints).map(joint => joint.rounded())))
}

// Leaves out the ends that are buried, and runs any other buried part along the ground.
fn above_ground(stroke: [Vector]) -> List<Vector>? {
  first = try stroke.find_where(point => height_of(point) > 0.0)
  last = try stroke.find_last_where(point => height_of(point) > 0.0)
  var track = List<Vector>()
  for i, point in stroke {
    if i > 0 and surfacing(stroke[i - 1], point) is some(place) { track.push(confine(place)) }
    if first <= i <= last { track.push(confine(point)) }
  }

  track
}

// Where a straight move passes into or out of the ground, if it does.
fn surfacing(from: Vector, to: Vector) -> Vector? {
  if (height_of(from) > 0.0) == (height_of(to) > 0.0) { return none }
  from.blend(to, height_of(from) / (to.y - from.y))
}

fn with_ends_grounded(take track: List<Vector>) -> List<Vector> {
  (start, end) = (track[0], track[track.size - 1])
  if height_of(start) <= end_snap { track.insert(0, ground_below(start)) }
  if height_of(end) <= end_snap { track.push(ground_below(end)) }
  track
}

fn evenly_spaced(track: [Vector], links: Int) -> List<Vector> {
  lengths = link_lengths(track)
  spacing = lengths.sum() / F64(links)
  var joints = List<Vector>(), passed = 0.0
  for i, length in lengths {
    while joints.size < links and F64(joints.size) * spacing < passed + length {
      joints.push(track[i].blend(track[i + 1], (F64(joints.size) * spacing - passed) / length))
    }

    passed += length
  }

  joints.push(track[track.size - 1])
  joints
}

// A sharp dip can touch the ground between two joints that are both well above it, so the nearest
// joint to each touch is put on the ground too.
fn pegged(joints: [Vector], track: [Vector]) -> List<Vector> {
  touches = track.filter(point => height_of(point) == 0.0)
  nearest = touches.filter_map(touch => joints.min_by(joint => joint.distance_to(touch)))
  joints.map(joint => {
    if height_of(joint) <= joint_snap or nearest.has(joint) { ground_below(joint) } else { joint }
  })
}

// Takes the shake out of a hand's line, and leaves its ends and its pegs where they are.
fn smoothed(joints: [Vector]) -> List<Vector> {
  List.filled_by(joints.size, i => {
    if i == 0 or i == joints.size - 1 or height_of(joints[i]) == 0.0 { return joints[i] }
    joints[i].blend(joints[i - 1].blend(joints[i + 1], 0.5), 0.4)
  })
}

// A hairpin turn leaves joints almost on top of each other.
fn without_crowding(joints: [Vector]) -> List<Vector> {
  var kept = List<Vector>()
  for joint in joints[..joints.size - 1] {
    if not crowds(kept, joint) { kept.push(joint) }
  }

  end = joints[joints.size - 1]
  while crowds(kept, end) { _ = kept.pop() }
  kept.push(end)
  kept
}

fn crowds(kept: [Vector], joint: Vector) -> Bool {
  kept.last() is some(last) and last.distance_to(joint) < shortest_link
}
