// Writes the outlines that SVG draws.
import ./campsite { height_of }
import ./vector { Vector }

pub fn pair(point: Vector) -> Text { "{point.x.round_to(1)},{point.y.round_to(1)}" }

pub fn pairs(points: [Vector]) -> Text { points.map(pair).join(" ") }

// A smooth curve that passes through every point.
pub fn curve_through(points: [Vector]) -> Text {
  var path = "M {pair(points[0])}"
  for i in 1..points.size {
    leaving = points[i - 1] + (points[i] - points[max(i - 2, 0)]) / 6.0
    arriving = points[i] - (points[min(i + 1, points.size - 1)] - points[i - 1]) / 6.0
    path += " C {pair(leaving)} {pair(arriving)} {pair(points[i])}"
  }

  path
}

// A cord is straight when it's taut. Otherwise it hangs in a parabola, no lower than the ground.
pub fn hanging(from: Vector, to: Vector, length: F64) -> Text {
  middle = from.blend(to, 0.5)
  spare = max(length - from.distance_to(to), 0.0)
  sag = min((length * spare * 3.0 / 8.0).sqrt(), (height_of(from) * height_of(to)).abs().sqrt())
  "M {pair(from)} Q {pair(middle + Vector(0.0, 2.0 * sag))} {pair(to)}"
}

expect hanging(Vector(0.0, 100.0), Vector(90.0, 100.0), 80.0) == "M 0,100 Q 45,100 90,100"
expect hanging(Vector(0.0, 100.0), Vector(92.0, 100.0), 96.0) == "M 0,100 Q 46,124 92,100"
expect hanging(Vector(0.0, 515.0), Vector(92.0, 515.0), 96.0) == "M 0,515 Q 46,525 92,515"
