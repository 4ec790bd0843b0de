import ./vector { Vector }

// The smallest upright box that holds some points.
pub type Bounds { low: Vector, high: Vector }

pub fn Bounds.around(points: [Vector]) -> Bounds {
  var low = points[0], high = points[0]
  for point in points {
    low = Vector(min(low.x, point.x), min(low.y, point.y))
    high = Vector(max(high.x, point.x), max(high.y, point.y))
  }

  Bounds { low, high }
}

pub fn Bounds.grown_by(self, margin: F64) -> Bounds {
  Bounds { low: @low - Vector(margin, margin), high: @high + Vector(margin, margin) }
}

pub fn Bounds.touches(self, other: Bounds) -> Bool {
  @low.x <= other.high.x
    and other.low.x <= @high.x
    and @low.y <= other.high.y
    and other.low.y <= @high.y
}
