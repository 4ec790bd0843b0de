// A sketch as a short text, to save or to put in a link. It's the name of the dye and then each
// line, with dots between them. Each coordinate is two digits in base 32.
import ./dye { Dye }
import ./sketch { Sketch }
import ./stroke { Line }
import ./vector { Vector }

const digits = "0123456789abcdefghijklmnopqrstuv"

pub fn code_of(sketch: Sketch) -> Text {
  var code = "{sketch.dye.name}"
  for line in sketch.lines {
    code += "."
    for joint in line { code += two_digits(joint.x) + two_digits(joint.y) }
  }

  code
}

fn two_digits(coordinate: F64) -> Text {
  number = coordinate.to_int(0, 1023) else panic("a joint is outside the picture")
  in_base_32(number, 2)
}

pub fn in_base_32(number: Int, size: Int) -> Text {
  require 1 <= size <= 4, 0 <= number < 1 << (5 * size)

  var text = ""
  for place in reverse 0..size { text.push(digits[(number >> (5 * place)) % 32]) }
  text
}

// A code may come from anywhere, so its lines have to pass the same checks as a stroke's.
pub fn sketch_from(code: Str) -> Sketch? {
  parts = code.split('.').list()
  var sketch = Sketch()
  sketch.dye = try Dye.from_name(try parts.first())
  for part in parts[1..] {
    sketch.add_line(try line_from(part)) catch _ { return none }
  }

  sketch
}

fn line_from(part: [u8]) -> Line? {
  if part.size % 4 != 0 { return none }
  var joints = List<Vector>()
  for joint in part.chunks(4) {
    joints.push(Vector(F64(try joint[..2].parse_digits(32)), F64(try joint[2..].parse_digits(32))))
  }

  Line.of(joints)
}
