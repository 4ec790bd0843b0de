fn plucked(length: F64, stretch: F64) -> Twang {
  Twang { id: 0, from: Vector {}, to: Vector(length, 0.0), stretch }
}

test "a tighter cord is louder, and a slack one only flops" {
  expect [-5.0, 0.1, 1.0, 3.0].map(stretch => plucked(100.0, stretch).noise()) == Noise.all
}

test "a shorter or tighter cord sounds higher" {
  expect plucked(100.0, 1.0).hertz() > plucked(200.0, 1.0).hertz()
  expect plucked(100.0, 2.0).hertz() > plucked(100.0, 1.0).hertz()
}
