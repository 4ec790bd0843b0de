import ./cord { Anchor }
import ./cords { Cords }
import ./helpers { sketch_of }

// Two poles of 25 links that cross, with a door between their pegs. The second starts at joint 26.
fn crossed() -> Tent {
  Tent(sketch_of([[(200, 520), (500, 120)], [(500, 520), (200, 120)]]))
}

// A loose pole from (400, 300) to (600, 300).
fn loose() -> Tent { Tent(sketch_of([[(400, 300), (600, 300)]])) }

fn flaw_in(tent: Tent, moved: fn(Int, Vector) -> Vector, cords: Cords = Cords()) -> Flaw? {
  drawn = tent.sketch.places()
  places = List.filled_by(drawn.size, i => moved(i, drawn[i]))
  check_stance(Stance { ..tent.stance(), cords, places }, tent) catch flaw { return flaw }
  none
}

fn shifted(tent: Tent, x: F64, y: F64, cords: Cords = Cords()) -> Flaw? {
  flaw_in(tent, (_, place) => place + Vector(x, y), cords: cords)
}

fn one_cord(tent: Tent, joint: Int, anchor: Anchor) -> Cords {
  drawn = tent.sketch.places()
  length = drawn[joint].distance_to(anchor.place(drawn))
  var cords = Cords()
  cords.tie(joint, anchor, length, length)
  cords
}

test "a pole has to be on its pegs, and in the clearing" {
  expect shifted(crossed(), 0.0, 0.0) is none
  expect shifted(crossed(), each(0.01, 100.0), 0.0) == :off_peg
  for (x, y) in [(0.0, 220.0), (0.0, -266.0), (-378.0, 0.0), (338.0, 0.0)] {
    expect shifted(loose(), x, y) is none
    expect shifted(loose(), x * 1.01, y * 1.01) == :out_of_bounds
  }
}

fn tip_moved(gain: F64) -> Flaw? {
  flaw_in(loose(), (i, place) => if i == 10 { place + Vector(gain, 0.0) } else { place })
}

fn all_stretched(gain: F64) -> Flaw? {
  flaw_in(loose(), (i, place) => place + Vector(gain * F64(i), 0.0))
}

test "a pole has to keep its length, in each link and in all" {
  sign = each(1.0, -1.0)
  expect tip_moved(sign * 4.9) is none and tip_moved(sign * 5.1) == :wrong_length
  expect all_stretched(sign * 0.9) is none and all_stretched(sign * 1.1) == :wrong_length
}

test "poles have to be in their clips" {
  tent = Tent(sketch_of([[(400, 300), (600, 300)], [(510, 200), (510, 400)]]))
  (slid, flaw) = each((19.0, none), (21.0, some(Flaw.open_clip)))
  expect flaw_in(tent, (i, place) => if i > 10 { place + Vector(slid, 0.0) } else { place }) == flaw
}

test "a cord has to be one that the page could have tied" {
  flaw_of = [
    Anchor.joint(22), :joint(23), :stake(Vector(100.0, 520.0)), :stake(Vector(350.0, 520.0)),
  ].map(anchor => shifted(crossed(), 0.0, 0.0, cords: one_cord(crossed(), 25, anchor)))
  expect flaw_of == [none, some(:badly_tied), none, some(:badly_tied)]
}

test "a cord can be stretched a long way, but not by any amount" {
  cords = one_cord(loose(), 0, :tree(Vector(22.0, 300.0)))
  expect shifted(loose(), 149.0, 0.0, cords: cords) is none
  expect shifted(loose(), 151.0, 0.0, cords: cords) == :overstretched
}
