// Where a cord hangs, which is both where it's drawn and where the scissors find it.
import ./campsite { ground }
import ./cord { Cord }
import ./segment { Segment }
import ./tent { Tent }
import ./vector { Vector }

const pieces = 12

// The points run from the cord's joint to its anchor.
pub data Course { cord: Cord, points: List<Vector> }

// A cord's ends are on the poles that are shown, but its stretch comes from the simulation. The two
// can differ by a millimeter, and that much slack would make a long cord sag by centimeters.
pub fn courses_of(tent: Tent) -> List<Course> {
  claim identical(result.map(course => course.cord), tent.cords.tied)

  // A cord that's pulling never sags.
  spec shown = tent.poles.places
  claim every i, cord in tent.cords.tied {
    if cord.force(tent.simulated_places()) returns force and force != Vector {} {
      identical(result[i].points, [shown[cord.joint], cord.anchor.place(shown)])
    }
  }

  tent.cords.tied.map(cord => course_of(cord, tent.poles.places, tent.stretch_of(cord)))
}

// How hard a cord is shown to pull, from 0 for a slack one toward 1. A harder pull always shows as
// more, and half is a stretch of 2 cm, which is a lot for a tent at rest.
pub fn tautness_of(stretch: F64) -> F64 {
  if stretch > 0.0 { stretch / (stretch + 2.0) } else { 0.0 }
}

// A cord is straight when it's taut. Otherwise it hangs in a parabola, and may lie on the ground.
fn course_of(cord: Cord, places: [Vector], stretch: F64) -> Course {
  (from, to) = (places[cord.joint], cord.anchor.place(places))
  if stretch >= 0.0 { return Course { cord, points: [from, to] } }

  sag = (cord.length * -stretch / 3.0).sqrt()
  points = List.filled_by(pieces + 1, i => {
    share = F64(i) / F64(pieces)
    point = from.blend(to, share)
    Vector(point.x, min(point.y + 4.0 * sag * share * (1.0 - share), ground))
  })

  Course { cord, points }
}

pub fn cord_near(point: Vector, reach: F64, courses: [Course]) -> Int? {
  nearest = try courses.min_by(course => course.distance_to(point))
  if nearest.distance_to(point) <= reach { nearest.cord.id } else { none }
}

pub fn cords_across(slash: Segment, courses: [Course]) -> List<Int> {
  crossed =
    courses.filter(course => course.pieces().any(piece => piece.crossing(slash) is not none))
  crossed.map(course => course.cord.id)
}

fn Course.distance_to(self, point: Vector) -> F64 {
  @pieces().map(piece => piece.distance_to(point)).min() else F64.infinity()
}

fn Course.pieces(self) -> List<Segment> {
  List.filled_by(@points.size - 1, i => Segment { from: @points[i], to: @points[i + 1] })
}
