// A pole with links of 30 and 50 cm, and another with one of 20.
fn two_poles() -> Poles {
  Poles([
    Joint { pole: 0, drawn: Vector(0.0, 0.0) },
    Joint { pole: 0, drawn: Vector(30.0, 0.0) },
    Joint { pole: 0, drawn: Vector(60.0, 40.0) },
    Joint { pole: 1, drawn: Vector(200.0, 0.0) },
    Joint { pole: 1, drawn: Vector(220.0, 0.0) },
  ])
}

expect Vector(1.0, 2.0).distance_to(Vector(4.0, -2.0)) == 5.0
expect Poles([]).farthest() is none
expect two_poles().farthest() == 0

test "poles turn toward targets that are too far apart, and don't stretch" {
  var poles = two_poles()
  poles.bend_toward([
    Vector(0.0, 0.0), Vector(0.0, 500.0), Vector(900.0, 30.0), Vector(200.0, 5.0),
    Vector(900.0, 5.0),
  ])
  expect poles.places == [
    Vector(0.0, 0.0), Vector(0.0, 30.0), Vector(50.0, 30.0), Vector(200.0, 5.0), Vector(220.0, 5.0),
  ]
  expect poles.farthest() == 1
  expect poles.stray(4) == 5.0
}

test "poles don't shrink when every target is the same point" {
  var poles = two_poles()
  poles.bend_toward(List.filled(5, Vector {}))
  expect poles.places.map(place => place.x) == [0.0, 30.0, -20.0, 0.0, 20.0]
}

test "the nearest pole is found where it's shown, between its joints too, and only within reach" {
  var poles = two_poles()
  poles.bend_toward(poles.places.map(place => place + Vector(0.0, 100.0)))
  expect poles.pole_near(Vector(15.0, 0.0), 10.0) is none
  expect poles.pole_near(Vector(15.0, 90.0), 10.0) == 0
  expect poles.pole_near(Vector(15.0, 89.9), 10.0) is none
  expect poles.pole_near(Vector(229.0, 100.0), 10.0) == 1

  // Nothing joins the end of one pole to the start of the next.
  expect poles.pole_near(Vector(130.0, 120.0), 10.0) is none
  expect Poles([]).pole_near(Vector(0.0, 0.0), 10.0) is none
}

test "of two poles that are equally near, the newer is found" {
  poles = Poles([
    Joint { pole: 0, drawn: Vector(0.0, 0.0) },
    Joint { pole: 0, drawn: Vector(0.0, 20.0) },
    Joint { pole: 1, drawn: Vector(10.0, 0.0) },
    Joint { pole: 1, drawn: Vector(10.0, 20.0) },
  ])
  expect [4.9, 4.99, 5.0, 6.0].filter_map(x => poles.pole_near(Vector(x, 7.0), 10.0))
    == [0, 1, 1, 1]

  // But not if it's out of reach.
  expect poles.pole_near(Vector(4.99, 7.0), 5.0) == 0
}
