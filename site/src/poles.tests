// A pole with links of 30 and 50 cm, and another with one of 20.
fn two_poles() -> Poles {
  Poles([
    Joint { pole: 0, drawn: Vector(0.0, 0.0) },
    Joint { pole: 0, drawn: Vector(30.0, 0.0) },
    Joint { pole: 0, drawn: Vector(60.0, 40.0) },
    Joint { pole: 1, drawn: Vector(200.0, 0.0) },
    Joint { pole: 1, drawn: Vector(220.0, 0.0) },
  ])
}

expect Vector(1.0, 2.0).distance_to(Vector(4.0, -2.0)) == 5.0
expect Poles([]).farthest() is none
expect two_poles().farthest() == 0

test "poles turn toward targets that are too far apart, and don't stretch" {
  var poles = two_poles()
  poles.bend_toward([
    Vector(0.0, 0.0), Vector(0.0, 500.0), Vector(900.0, 30.0), Vector(200.0, 5.0),
    Vector(900.0, 5.0),
  ])
  expect poles.places == [
    Vector(0.0, 0.0), Vector(0.0, 30.0), Vector(50.0, 30.0), Vector(200.0, 5.0), Vector(220.0, 5.0),
  ]
  expect poles.farthest() == 1
  expect poles.stray(4) == 5.0
}

test "poles don't shrink when every target is the same point" {
  var poles = two_poles()
  poles.bend_toward(List.filled(5, Vector {}))
  expect poles.places.map(place => place.x) == [0.0, 30.0, -20.0, 0.0, 20.0]
}
