import ./helpers { Doodle, doodled, sketch_of }

expect code_of(sketch_of([[(320, 520), (320, 480)]])) == "marigold.a0g8a0fka0f0"

test "any sketch reads back the same" (doodle: Doodle, dye: Dye) {
  var sketch = doodled(doodle)
  sketch.dye = dye
  expect sketch_from(code_of(sketch)) == sketch
}

test sketch_from {
  ""                => none
  "tartan.a0g8a0fk" => none
  "rose."           => none
  "rose.a0g8"       => none  // One joint isn't a pole.
  "rose.a0g8a0f"    => none  // This is cut short.
  "rose.a0g8a0g8"   => none  // This link has no length.
  "rose.a0g8a0a0"   => none  // This one is too long.
  "rose.a0g8a0h0"   => none  // This one is underground.
  "rose.a0g8aéz"    => none
}

expect sketch_from("rose." + "a0g8a0fk".repeat(200)) is none
