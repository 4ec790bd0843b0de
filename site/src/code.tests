import tasks
import ./helpers { Doodle, doodled, short_mast_line, sketch_of }

expect code_of(sketch_of([[(320, 520), (320, 480)]])) == "marigold.{short_mast_line}"

test "any sketch reads back the same" (doodle: Doodle, dye: Dye) {
  var sketch = doodled(doodle)
  sketch.dye = dye
  expect sketch_from(code_of(sketch)) == sketch
}

test sketch_from {
  ""                => none
  "tartan.a0g8a0fk" => none
  "rose."           => none
  "rose.a0g8"       => none  // One joint isn't a pole.
  "rose.a0g8a0f"    => none  // This is cut short.
  "rose.a0g8a0g8"   => none  // This link has no length.
  "rose.a0g8a0a0"   => none  // This one is too long.
  "rose.a0g8a0h0"   => none  // This one is underground.
  "rose.a0g8aéz"    => none
}

expect sketch_from("rose." + "a0g8a0fk".repeat(200)) is none

test "a link whose pole crosses itself 40,000 times is refused without a long search" {
  var code = "rose."
  for i in 0..300 {
    angle = F64(i) * 3.1
    code += two_digits((400.0 + 29.0 * angle.cos()).round())
    code += two_digits((300.0 + 29.0 * angle.sin()).round())
  }

  expect tasks.isolated(limits: tasks.Limits { cpu: :total(1s) }, () => sketch_from(code)) is none
}
