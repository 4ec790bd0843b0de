// One cord, and how hard it pulls.
import ./vector { Vector }

// The force for each centimeter by which a cord is stretched.
pub const cord_stiffness = 3e5

// What the far end of a cord is tied to.
pub type Anchor = stake(Vector) | tree(Vector) | joint(Int)

pub fn Anchor.place(self, places: [Vector]) -> Vector {
  match self {
    :stake(place) | :tree(place) => place
    :joint(joint) => places[joint]
  }
}

// A cord is tied on with enough `length` to reach, and is then hauled in to its `final_length`.
pub data Cord { key id: Int, joint: Int, anchor: Anchor, length: F64, final_length: F64 }

// The distance between the cord's ends.
pub fn Cord.span(self, places: [Vector]) -> F64 {
  places[@joint].distance_to(@anchor.place(places))
}

// How far the cord is stretched, which is negative if it's slack.
pub fn Cord.stretch(self, places: [Vector]) -> F64 { @span(places) - @length }

// The force on the cord's joint. Its anchor feels the opposite.
pub fn Cord.force(self, places: [Vector]) -> Vector {
  spec gap = @anchor.place(places) - places[@joint]
  claim if gap.length() <= @length { result == Vector {} }
  claim never_opposes(result.x, gap.x) and never_opposes(result.y, gap.y)

  pull(@anchor.place(places) - places[@joint], @length, cord_stiffness)
}

// The force on one end of a line whose other end is `gap` away.
pub fn pull(gap: Vector, length: F64, stiffness: F64) -> Vector {
  require gap.is_in_range(), 0.0 <= length, 1.0 <= stiffness <= 1e9

  // A slack line does nothing.
  claim if gap.length() <= length { result == Vector {} }

  // A line never pushes, either sideways or up and down.
  claim never_opposes(result.x, gap.x) and never_opposes(result.y, gap.y)

  span = gap.length()
  if span <= length or span < 1e-9 { return Vector {} }
  gap * (stiffness * (span - length) / span)
}

spec fn never_opposes(force: F64, gap: F64) -> Bool {
  (if gap >= 0.0 { force >= 0.0 }) and (if gap <= 0.0 { force <= 0.0 })
}
