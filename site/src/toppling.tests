// A pole that nothing holds up doesn't stay on its tip.
import test_tabs { css }
import ./cords { Cords }
import ./helpers { points, sketch_of }
import ./page_helpers { come_to_rest, cords_in, drag, empty_tab, joints_of_pole, play }
import ./sketch { Sketch }
import ./stance { Stance }
import ./tent { Tent }
import ./tent_code { tent_code_of }
import ./tent_helpers { expect_to_read_back, opened, pitched, settle, worst_gap }

// It hangs straight down from its last cord, and so lands on its end.
fn dropped(sketch: Sketch, is_oldest_first: Bool) -> Tent {
  var tent = pitched(sketch)
  ids = tent.cords.tied.map(cord => cord.id)
  for id in if is_oldest_first { ids } else { ids.reversed() } {
    _ = tent.snip(id)
    settle(edit tent)
    expect_to_read_back(tent)
  }

  tent
}

test "any straight pole ends up lying down, when its cords are snipped one at a time" (
  from: (u8, u8),
  to: (u8, u8),
  is_oldest_first: Bool,
) {
  set_time_limit(5m)
  ends = [from, to].map(((x, y)) => (300 + Int(x) * 70 % 400, 100 + Int(y) * 53 % 380))
  var sketch = Sketch()
  sketch.add_stroke(points(ends)) catch _ { return }
  _ = dropped(sketch, is_oldest_first)
}

test "a pole with a hook that's clipped to itself doesn't stay on its tip either" {
  sketch = sketch_of([[(500, 400), (500, 140), (500, 200)]])
  expect not sketch.clips.is_empty()
  expect dropped(sketch, true).poles.places.all(place => place.y > 490.0)
}

// A loose pole that's said to be at rest, with its foot on the ground and its top `lean` to the
// right.
fn stood(length: Int, foot: F64, lean: F64) -> Tent {
  var tent = Tent(sketch_of([[(100, 200), (100 + length, 200)]]))
  top = Vector(lean, -(F64(length * length) - lean * lean).sqrt())
  places = tent.sketch.places().map(drawn => {
    Vector(foot, 520.0) + top * ((drawn.x - 100.0) / F64(length))
  })

  tent.bring_back(Stance { ..tent.stance(), phase: :resting, places, is_played_with: true })
  read = opened(tent_code_of(tent))
  expect read.flaw is none and worst_gap(read.tent, tent) < 0.1
  read.tent
}

test "a pole that a link has left standing on its tip topples, however long and upright it is" {
  var tent = stood(each(40, 60, 200, 480), each(500.0, 930.0), each(0.0, -0.8))
  settle(edit tent)
  expect tent.poles.places.all(place => place.y >= 515.0)
}

test "a pole that topples against a tree comes to rest" {
  var tent = stood(200, each(937.0, 900.0, 800.0), 0.5)
  settle(edit tent)
  expect_to_read_back(tent)
}

test "a slack cord doesn't keep a pole on its tip" {
  var tent = stood(200, 300.0, 0.0)
  stance = tent.stance()
  var cords = Cords()
  cords.tie(10, :stake(Vector(100.0, 520.0)), 500.0, 500.0)
  tent.bring_back(Stance { ..stance, phase: :swinging, cords })
  settle(edit tent)
  expect tent.poles.places.all(place => place.y >= 515.0)
}

test "a loose pole that's dropped on its end topples, and a pegged one stays up" with test_tabs {
  set_time_limit(2m)
  tab = empty_tab()
  drag(tab, [(200, 520), (200, 300)])
  drag(tab, [(500, 200), (700, 200)])
  come_to_rest(tab)
  play(tab, each(["Snip cord 1", "Snip cord 2"], ["Snip cord 2", "Snip cord 1"]))
  expect joints_of_pole(tab, 1).all(joint => joint.y >= 515.0) and cords_in(tab) == []
  expect tab.texts(css("dd"))[0] == "2.2 m"
}

test "a loose pole topples even from exactly upright, and keeps its length" with test_tabs {
  set_time_limit(2m)
  tab = empty_tab()
  drag(tab, [(500, 200), (500, 400)])
  come_to_rest(tab)
  play(tab, ["Snip cord 1"])
  joints = joints_of_pole(tab, 0)
  expect joints.all(joint => joint.y >= 515.0) and cords_in(tab) == []
  expect joints[0].distance_to(joints[10]).is_near(200.0, 1.0)
}
