// Where a cord hangs, which is both where it's drawn and where the scissors find it.
import ./campsite { ground }
import ./cord { Cord }
import ./segment { Segment }
import ./vector { Vector }

const pieces = 12

// A cord is straight when it's taut. Otherwise it hangs in a parabola, and may lie on the ground.
pub fn course_of(cord: Cord, places: [Vector]) -> List<Vector> {
  (from, to) = (places[cord.joint], cord.anchor.place(places))
  spare = -cord.stretch(places)
  if spare <= 0.0 { return [from, to] }

  sag = (cord.length * spare / 3.0).sqrt()
  List.filled_by(pieces + 1, i => {
    share = F64(i) / F64(pieces)
    point = from.blend(to, share)
    Vector(point.x, min(point.y + 4.0 * sag * share * (1.0 - share), ground))
  })
}

pub fn cord_near(point: Vector, reach: F64, cords: [Cord], places: [Vector]) -> Int? {
  nearest = try cords.min_by(cord => distance_from(point, cord, places))
  if distance_from(point, nearest, places) <= reach { nearest.id } else { none }
}

pub fn cords_across(slash: Segment, cords: [Cord], places: [Vector]) -> List<Int> {
  crossed =
    cords.filter(cord => pieces_of(cord, places).any(piece => piece.crossing(slash) is not none))
  crossed.map(cord => cord.id)
}

fn distance_from(point: Vector, cord: Cord, places: [Vector]) -> F64 {
  pieces_of(cord, places).map(piece => piece.distance_to(point)).min() else F64.infinity()
}

fn pieces_of(cord: Cord, places: [Vector]) -> List<Segment> {
  course = course_of(cord, places)
  List.filled_by(course.size - 1, i => Segment { from: course[i], to: course[i + 1] })
}
