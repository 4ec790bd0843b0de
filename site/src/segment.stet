import ./vector { Vector }

// A place on a segment is given as the share of the way from its start to its end.
pub data Segment { from: Vector, to: Vector }

pub fn Segment.at(self, share: F64) -> Vector { @from.blend(@to, share) }

pub fn Segment.share_nearest(self, point: Vector) -> F64 {
  along = @to - @from
  if along.dot(along) == 0.0 { return 0.0 }
  ((point - @from).dot(along) / along.dot(along)).clamp(0.0, 1.0)
}

pub fn Segment.distance_to(self, point: Vector) -> F64 {
  @at(@share_nearest(point)).distance_to(point)
}

// Where two segments cross or touch, as a share of each. Parallel segments never cross.
pub fn Segment.crossing(self, other: Segment) -> (F64, F64)? {
  (mine, theirs, between) = (@to - @from, other.to - other.from, other.from - @from)
  if mine.cross(theirs) == 0.0 { return none }
  my_share = between.cross(theirs) / mine.cross(theirs)
  their_share = between.cross(mine) / mine.cross(theirs)
  if 0.0 <= my_share <= 1.0 and 0.0 <= their_share <= 1.0 { (my_share, their_share) } else { none }
}
