// The two joints are 50 cm apart.
const places = [Vector(0.0, 0.0), Vector(-30.0, 40.0)]

fn cord_of(length: F64, anchor: Anchor) -> Cord {
  Cord { id: 1, joint: 0, anchor, length, final_length: length }
}

test "a stretched cord pulls toward its anchor, in proportion to its stretch" {
  cord = cord_of(45.0, :joint(1))
  expect cord.stretch(places) == 5.0
  expect cord.force(places) == Vector(-3.0, 4.0) * cord_stiffness
  expect cord_of(8.0, :stake(Vector(0.0, 10.0))).force(places) == Vector(0.0, 2.0) * cord_stiffness
}

test "a cord that just reaches, or is slack, has no force" {
  expect cord_of(each(50.0, 51.0, 900.0), :joint(1)).force(places) == Vector {}
}

test "a cord whose ends meet has no force" {
  expect cord_of(0.0, :tree(places[0])).force(places) == Vector {}
}

test "a cord between two joints adds to the forces on both, and on no other" {
  var forces = List.filled(3, Vector(1.0, 2.0))
  cord_of(45.0, :joint(1)).add_forces(places + [Vector(9.0, 9.0)], edit forces)
  expect forces
    == [Vector(-899_999.0, 1_200_002.0), Vector(900_001.0, -1_199_998.0), Vector(1.0, 2.0)]
}
