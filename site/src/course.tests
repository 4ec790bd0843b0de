const places = [
  Vector(100.0, 100.0), Vector(196.0, 100.0), Vector(100.0, 515.0), Vector(196.0, 515.0),
]

const taut = Cord { id: 1, joint: 0, anchor: :joint(1), length: 90.0, final_length: 90.0 }
const slack = Cord { ..taut, id: 2, length: 120.0 }

test "a taut cord is straight, and a slack one hangs by about its own length" {
  expect course_of(taut, places) == places[..2]
  expect pieces_of(slack, places).sum(piece => piece.from.distance_to(piece.to)).is_near(120.0, 3.0)
  expect course_of(slack, places)[6].rounded() == Vector(148.0, 131.0)
}

test "a slack cord lies on the ground, and doesn't sink in" {
  expect course_of(Cord { ..slack, joint: 2, anchor: :joint(3) }, places)[6] == Vector(148.0, 520.0)
}

test "a click finds the nearest cord where it hangs" {
  expect cord_near(Vector(148.0, 110.0), 25.0, [slack, taut], places) == 1
  expect cord_near(Vector(148.0, 120.0), 25.0, [taut, slack], places) == 2
  expect cord_near(Vector(148.0, 160.0), 25.0, [taut, slack], places) is none
}

test "a slash cuts just the cords that it crosses" {
  from = Vector(150.0, 50.0)
  expect cords_across(Segment { from, to: Vector(150.0, 110.0) }, [taut, slack], places) == [1]
  expect cords_across(Segment { from, to: Vector(150.0, 140.0) }, [taut, slack], places) == [1, 2]
}
