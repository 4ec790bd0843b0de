// The poles as they stand. Each is a chain of short, stiff links, and bends at the joints between
// them.
import ./joints { Joint, is_linked, runs_of }
import ./segment { Segment }
import ./vector { Vector }

// Poles are shown to a millimeter, so one that's no more than this much farther looks just as near.
const as_near = 0.1

pub type Poles { pub readonly joints: List<Joint>, pub readonly places: List<Vector> }
  claim @places.size == @joints.size
  // Poles keep their length: every link is as long as it was drawn, to a millionth of a centimeter.
  claim every i in 1..@joints.size { keeps_length(@joints, @places, i) }
  // No place is NaN, which would be neither nearer nor farther than any other.
  claim every place in @places { place.x.abs() <= 1e6 and place.y.abs() <= 1e6 }

spec fn keeps_length(joints: [Joint], places: [Vector], i: Int) -> Bool {
  drawn = joints[i - 1].drawn.distance_to(joints[i].drawn)
  joints[i - 1].pole != joints[i].pole
    or (places[i - 1].distance_to(places[i]) - drawn).abs() <= 1e-6
}

pub fn Poles.new(joints: [Joint]) -> Poles {
  claim identical(result.joints, joints)
  claim identical(result.places, joints.map(joint => joint.drawn))

  Poles { joints, places: joints.map(joint => joint.drawn) }
}

// Lays each pole out from its first joint, and points each link at its target. The targets only
// steer, so no mistake in the physics can stretch a pole.
pub fn Poles.bend_toward(edit self, targets: [Vector]) {
  require targets.size == @joints.size, targets.all(target => target.is_in_range())
  claim identical(@joints, old @joints)

  var places = List<Vector>()
  for i, joint in @joints {
    invariant places.size == i
    invariant every link in 1..i { keeps_length(@joints, places, link) }

    if is_linked(@joints, i) {
      length = @joints[i - 1].drawn.distance_to(joint.drawn)
      places.push(places[i - 1].step_toward(targets[i], length))
    } else {
      places.push(targets[i])
    }
  }

  @places = places
}

pub fn Poles.drawn_places(self) -> List<Vector> { @joints.map(joint => joint.drawn) }

pub fn Poles.joint_near(self, point: Vector, reach: F64) -> Int? {
  nearest = try @places.min_by(place => place.distance_to(point))
  if nearest.distance_to(point) <= reach { @places.find(nearest) } else { none }
}

// The nearest pole that's within reach, or the newest of them if there's a tie.
pub fn Poles.pole_near(self, point: Vector, reach: F64) -> Int? {
  var in_reach = List<(Int, F64)>()
  for pole, run in runs_of(@joints) {
    for i in run.start + 1..run.end {
      distance = Segment { from: @places[i - 1], to: @places[i] }.distance_to(point)
      if distance <= reach { in_reach.push((pole, distance)) }
    }
  }

  nearest = try in_reach.map(((_, distance)) => distance).min()
  in_reach.last_where(((_, distance)) => distance <= nearest + as_near)?.0
}

// How far a joint is from where it was drawn.
pub fn Poles.stray(self, joint: Int) -> F64 {
  spec gap = @joints[joint].drawn - @places[joint]
  claim identical(result, (gap.x * gap.x + gap.y * gap.y).sqrt()) and result >= 0.0

  @places[joint].distance_to(@joints[joint].drawn)
}

pub fn Poles.worst_stray(self) -> F64 { @farthest().map(joint => @stray(joint)) else 0.0 }

// The joint that has strayed farthest, or the first of them if there's a tie.
pub fn Poles.farthest(self) -> Int? {
  claim (result is none) == @joints.is_empty()
  claim if result is some(found) { @is_farthest(found) }

  if @joints.is_empty() { return none }
  var farthest = 0
  for joint in 0..@joints.size {
    if @stray(joint) > @stray(farthest) { farthest = joint }
  }

  farthest
}

pub spec fn Poles.is_farthest(self, joint: Int) -> Bool {
  0 <= joint < @joints.size and every other in 0..@joints.size { @stray(other) <= @stray(joint) }
}
