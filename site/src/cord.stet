// One cord, and how hard it pulls.
import ./run { Run }
import ./vector { Vector }

// The force for each centimeter by which a cord is stretched.
pub const cord_stiffness = 3e5

// What the far end of a cord is tied to.
pub type Anchor = stake(Vector) | tree(Vector) | joint(Int)

pub fn Anchor.place(self, places: [Vector]) -> Vector {
  match self {
    :stake(place) | :tree(place) => place
    :joint(joint) => places[joint]
  }
}

// A cord is tied on with enough `length` to reach, and is then hauled in to its `final_length`.
pub data Cord { key id: Int, joint: Int, anchor: Anchor, length: F64, final_length: F64 }
  where anchor != :joint(joint)

// Whether these are one cord, tied in the same way. Only the length may differ.
pub spec fn Cord.is_tied_like(self, other: Cord) -> Bool {
  identical(self, Cord { ..other, length: @length })
}

// Where the cord's two ends are.
pub spec fn Cord.ends(self, places: [Vector]) -> (Vector?, Vector?) {
  match @anchor {
    :stake(place) | :tree(place) => (places.get(@joint), some(place))
    :joint(far) => (places.get(@joint), places.get(far))
  }
}

pub fn Cord.is_tied_to(self, pole: Run) -> Bool {
  pole.has(@joint) or (@anchor is :joint(far) and pole.has(far))
}

// The same cord, once a pole that it isn't tied to has gone.
pub fn Cord.renumbered(self, gone: Run) -> Cord {
  require not @is_tied_to(gone)

  anchor = if @anchor is :joint(far) { Anchor.joint(gone.renumber(far)) } else { @anchor }
  Cord { ..self, joint: gone.renumber(@joint), anchor }
}

// The distance between the cord's ends.
pub fn Cord.span(self, places: [Vector]) -> F64 {
  places[@joint].distance_to(@anchor.place(places))
}

// How far the cord is stretched, which is negative if it's slack.
pub fn Cord.stretch(self, places: [Vector]) -> F64 { @span(places) - @length }

// Adds the cord's pull to the forces on the joints at its ends.
pub fn Cord.add_forces(self, places: [Vector], edit forces: [Vector]) {
  spec gap = @anchor.place(places) - places[@joint]
  spec force = @force(places)
  claim identical(forces[@joint], old forces[@joint] + force) and pulls_along(force, gap)

  // If its far end is on a pole, that's pulled just as hard, back toward the near end.
  claim if @anchor is :joint(far) {
    identical(forces[far], (old forces)[far] - force)
      and never_pushes(-force, places[@joint] - places[far])
  }

  // No other joint feels it.
  claim every i, before in old forces {
    i == @joint or @anchor == :joint(i) or identical(forces[i], before)
  }

  pulled = @force(places)
  forces[@joint] += pulled
  if @anchor is :joint(far) { forces[far] -= pulled }
}

// The force on the cord's joint.
pub fn Cord.force(self, places: [Vector]) -> Vector {
  spec gap = @anchor.place(places) - places[@joint]
  claim if gap.length() <= @length { result == Vector {} }
  claim pulls_along(result, gap)
  claim if gap.length() > @length + 1e-6 {
    has_size(result, gap, cord_stiffness * @stretch(places))
  }

  pull(@anchor.place(places) - places[@joint], @length, cord_stiffness)
}

// The force on one end of a line whose other end is `gap` away.
pub fn pull(gap: Vector, length: F64, stiffness: F64) -> Vector {
  require gap.is_in_range(), 0.0 <= length, 1.0 <= stiffness <= 1e9

  // A slack line does nothing.
  claim if gap.length() <= length { result == Vector {} }

  // A line never pushes, and never pulls to one side.
  claim pulls_along(result, gap)

  // A taut line does pull, in proportion to its stretch.
  claim if gap.length() > length + 1e-6 {
    has_size(result, gap, stiffness * (gap.length() - length))
  }

  span = gap.length()
  if span <= length or span < 1e-9 { return Vector {} }
  gap * (stiffness * (span - length) / span)
}

// The force is either nothing, or points the same way as the gap, to a trillionth of a radian.
spec fn pulls_along(force: Vector, gap: Vector) -> Bool {
  never_pushes(force, gap) and force.cross(gap).abs() <= 1e-12 * force.dot(gap) + 1e-30
}

// The force is to `size` as the gap is to its own length, apart from rounding.
spec fn has_size(force: Vector, gap: Vector, size: F64) -> Bool {
  is_about(force.x * gap.length(), gap.x * size) and is_about(force.y * gap.length(), gap.y * size)
}

spec fn is_about(value: F64, exact: F64) -> Bool {
  (value - exact).abs() <= 1e-12 * exact.abs() + 1e-30
}

spec fn never_pushes(force: Vector, gap: Vector) -> Bool {
  never_opposes(force.x, gap.x) and never_opposes(force.y, gap.y)
}

spec fn never_opposes(force: F64, gap: F64) -> Bool {
  (if gap >= 0.0 { force >= 0.0 }) and (if gap <= 0.0 { force <= 0.0 })
}
