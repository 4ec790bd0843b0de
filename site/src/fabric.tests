import ./helpers { Scribble, doodled, sketch_of }

fn areas(strokes: [List<(Int, Int)>]) -> List<F64> {
  panels_of(sketch_of(strokes)).map(panel => panel.area.round())
}

// These cross 200 cm up, over a floor of 300 cm.
const crossed_poles: List<List<(Int, Int)>> = [[(200, 520), (500, 120)], [(500, 520), (200, 120)]]

test "an open drawing gets no fabric" {
  expect areas([]) == []
  expect areas([[(200, 520), (200, 200)], [(400, 520), (400, 200)]]) == []
  expect areas([[(200, 400), (300, 200), (400, 400)]]) == []
}

test "the ground closes a space, and the tips above the crossing are left bare" {
  expect areas(crossed_poles) == [30_000.0]
  sketch = sketch_of(crossed_poles)
  expect panels_of(sketch)[0].outline(sketch.places())[0] == Vector(350.0, 320.0)
}

test "a crossbar divides a panel in two" {
  expect areas(crossed_poles + [[(200, 420), (500, 420)]]) == [22_500.0, 7500.0]
}

test "three poles through one point make two panels" {
  expect areas(crossed_poles + [[(350, 520), (350, 200)]]) == [15_000.0, 15_000.0]
}

test "a pole that's drawn twice, lies on the ground or pokes into a panel changes nothing" {
  extras: List<List<(Int, Int)>> = [
    crossed_poles[0],
    [(150, 515), (550, 515)],
    [(350, 520), (350, 440)],
  ]
  expect areas(crossed_poles + [extras[each(0..3)]]) == [30_000.0]
}

test "a clip closes a space across a small gap" {
  expect areas([[(200, 520), (200, 300)], [(400, 520), (400, 300)], [(210, 410), (390, 410)]])
    == [22_000.0]
}

test "a space in midair gets fabric, whichever way round it's drawn" {
  square = [(100, 300), (300, 300), (300, 200), (200, 200), (200, 400)]
  for stroke in [square.reversed(), square.reversed().reversed()] {
    // Three of its corners are rounded off.
    expect areas([stroke]) is [area] and 9500.0 < area < 10_000.0
  }
}

test "fabric follows the poles" {
  sketch = sketch_of(crossed_poles)
  moved = sketch.places().map(place => place + Vector(10.0, -20.0))
  expect panels_of(sketch)[0].outline(moved)[0] == Vector(360.0, 300.0)
}

test "the door is in the middle of the floor and clear of the walls, unless there's no floor" {
  sketch = sketch_of(crossed_poles)
  expect door_in(panels_of(sketch), sketch.places()) is some(door)
    and door.sill == Vector(350.0, 520.0)
    and 100.0 < door.height < 120.0

  aloft = sketch_of([[(100, 300), (300, 300), (300, 200), (200, 200), (200, 400)]])
  expect door_in(panels_of(aloft), aloft.places()) is none
}

test "no window has the color of the wall round it, even when the dyes run out" {
  wall = [(80, 520), (80, 100), (880, 100), (880, 520)]
  var strokes: List<List<(Int, Int)>> = [wall]
  for x in 130..830 by 100 {
    strokes.push([(x, 300), (x + 60, 300), (x + 60, 240), (x, 240), (x, 300)])
  }

  expect panels_of(sketch_of(strokes)).map(panel => panel.shade) == [0, 1, 2, 3, 4, 5, 1, 1]
}

// Counts the edges that a ray from the point crosses, which owes nothing to the walk above.
fn covers(outline: [Vector], point: Vector) -> Bool {
  var is_inside = false
  for i, a in outline {
    b = outline[(i + 1) % outline.size]
    if (a.y > point.y) == (b.y > point.y) { continue }
    if point.x < a.x + (b.x - a.x) * (point.y - a.y) / (b.y - a.y) { is_inside = not is_inside }
  }

  is_inside
}

test "no pole of one scribble passes through the middle of its own fabric" (scribble: Scribble) {
  sketch = doodled([scribble])
  var nodes = mesh_of(sketch)
  for i in 0..nodes.size { trim_loose_end(edit nodes, i) }
  for panel in panels_of(sketch) {
    outline = panel.outline(sketch.places())
    for node in nodes {
      expect node.neighbors.is_empty() or outline.has(node.drawn) or not covers(outline, node.drawn)
    }
  }
}
