// Writes the outlines that SVG draws.
import ./vector { Vector }

pub fn pair(point: Vector) -> Text { "{point.x.round_to(1)},{point.y.round_to(1)}" }

pub fn pairs(points: [Vector]) -> Text { points.map(pair).join(" ") }

// A smooth curve that passes through every point.
pub fn curve_through(points: [Vector]) -> Text {
  var path = "M {pair(points[0])}"
  for i in 1..points.size {
    leaving = points[i - 1] + (points[i] - points[max(i - 2, 0)]) / 6.0
    arriving = points[i] - (points[min(i + 1, points.size - 1)] - points[i - 1]) / 6.0
    path += " C {pair(leaving)} {pair(arriving)} {pair(points[i])}"
  }

  path
}
