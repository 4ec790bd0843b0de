import ./helpers { sketch_of }
import ./motion { Hand }

const places = [
  Vector(100.0, 100.0), Vector(196.0, 100.0), Vector(100.0, 515.0), Vector(196.0, 515.0),
]

// A cord from a joint to the next, which is 96 cm away.
fn hung(id: Int, length: F64, joint: Int = 0) -> Course {
  cord = Cord { id, joint, anchor: :joint(joint + 1), length, final_length: length }
  course_of(cord, places, cord.stretch(places))
}

const taut = hung(1, 90.0)
const slack = hung(2, 120.0)

test "a taut cord is straight, and a slack one hangs by about its own length" {
  expect taut.points == places[..2]
  expect slack.pieces().sum(piece => piece.from.distance_to(piece.to)).is_near(120.0, 3.0)
  expect slack.points[6].rounded() == Vector(148.0, 131.0)
  expect slack.points.first() == places[0] and slack.points.last() == places[1]
}

test "a slack cord lies on the ground, and doesn't sink in" {
  expect hung(2, 120.0, joint: 2).points[6] == Vector(148.0, 520.0)
}

test "a tent's cord sags once its pole is tugged toward the stake" {
  var tent = Tent(sketch_of([[(400, 520), (403, 460), (413, 400), (429, 340), (450, 280)]]))
  for _ in 0..360 { tent.advance() }
  cord = tent.cords.tied[0]
  expect courses_of(tent)[0].points.size == 2

  // If it went all the way, the cord would just lie on the ground.
  place = Vector(450.0, 280.0).blend(cord.anchor.place(tent.poles.places), 0.3)
  tent.set_hand(Hand { joint: cord.joint, place })
  for _ in 0..120 { tent.advance() }
  points = courses_of(tent)[0].points
  expect points[6].y > points[0].blend(points[12], 0.5).y + 20.0
}

test "a click finds the nearest cord where it hangs" {
  expect cord_near(Vector(148.0, 110.0), 25.0, [slack, taut]) == 1
  expect cord_near(Vector(148.0, 120.0), 25.0, [taut, slack]) == 2
  expect cord_near(Vector(148.0, 160.0), 25.0, [taut, slack]) is none
}

test "a slash cuts just the cords that it crosses" {
  from = Vector(150.0, 50.0)
  expect cords_across(Segment { from, to: Vector(150.0, 110.0) }, [taut, slack]) == [1]
  expect cords_across(Segment { from, to: Vector(150.0, 140.0) }, [taut, slack]) == [1, 2]
}

expect [-3.0, 0.0, 0.5, 2.0, 38.0].map(tautness_of) == [0.0, 0.0, 0.2, 0.5, 0.95]
