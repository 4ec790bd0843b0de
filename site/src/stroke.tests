import ./helpers { Scribble, points, scribbled }

fn joints_of(stroke: [(Int, Int)]) -> List<Vector> {
  line_along(points(stroke)) else panic("the stroke made no pole")
}

expect line_along([]) is none
expect line_along(points([(300, 300)])) is none
expect line_along(points([(300, 300), (339, 300)])) is none
expect line_along(points([(100, 560), (800, 530)])) is none

test "joints are evenly spaced, however unevenly the pointer moved" {
  expect joints_of([(100, 300), (103, 300), (103, 300), (160, 300)])
    == points([(100, 300), (120, 300), (140, 300), (160, 300)])
}

test "an end that's near the ground, or under it, is put on it" {
  expect joints_of([(200, each(499, 520, 590)), (200, 460)])
    == points([(200, 520), (200, 500), (200, 480), (200, 460)])
}

test "a slanting stroke starts where it comes out of the ground" {
  expect joints_of([(100, 580), (300, 380)])[0] == Vector(160.0, 520.0)
}

test "an end that's well above the ground stays there" {
  expect joints_of([(200, 490), (200, 400)])[0] == Vector(200.0, 490.0)
}

test "a stroke that bounces off the ground has a joint on it" {
  expect joints_of([(200, each(300..320)), (260, 520), (300, 300)]).any(joint => joint.y == 520.0)
}

test "a sharp dip to the ground is pegged, even if it falls halfway between two joints" {
  expect joints_of([(288, 426), (300, 520), (312, 426)]).any(joint => joint.y == 520.0)
}

test "any stroke has a peg within a link of each place where it dips to the ground" (
  peaks: Scribble,
) {
  // Generated dips rarely fall between two joints, so each is tried at twenty lengths.
  for lead in 0..20 {
    var stroke: List<(Int, Int)> = [(200, 460 - lead)], x = 200
    for (width, height) in peaks {
      stroke.extend([(x, 520), (x + Int(width) % 40, 490 - Int(height))])
      x += Int(width) % 40 * 2
    }

    line = line_along(points(stroke)) else continue
    for dip in points(stroke.filter(((_, y)) => y == 520)) {
      expect line.any(joint => joint.y == 520.0 and joint.distance_to(dip) <= 25.0)
    }
  }
}

test "a stroke stops short of the trees" {
  expect joints_of([(110, 300), (-500, 300)]) == points([(110, 300), (90, 300), (70, 300)])
}

test "any stroke that has a long part in the air makes a pole" (before: Scribble, after: Scribble) {
  expect line_along(scribbled(before) + points([(300, 300), (400, 300)]) + scribbled(after))
    is not none
}
