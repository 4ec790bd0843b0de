import ./helpers { points, sketch_of }

fn clip_places(sketch: Sketch) -> List<Vector> {
  sketch.clips.map(clip => clip.second.place(sketch.places()).rounded())
}

test "poles are clipped where they cross, and pegged where they meet the ground" {
  sketch = sketch_of([[(200, 520), (500, 120)], [(500, 520), (200, 120)]])
  expect clip_places(sketch) == points([(350, 320)])
  pegs = sketch.joints.filter(joint => joint.is_pegged()).map(joint => joint.drawn)
  expect pegs == points([(200, 520), (500, 520)])
  expect sketch.pole_length() == 1000.0
}

test "a crossing at a joint of both poles gets one clip" {
  expect clip_places(sketch_of([[(100, 300), (300, 300)], [(200, 200), (200, 400)]]))
    == points([(200, 300)])
}

test "a pole that stops just short of another, on it or just past it gets one clip" {
  sketch = sketch_of([[(100, 300), (300, 300)], [(207, 500), (207, each(282..=318))]])
  expect clip_places(sketch) == points([(207, 300)])
}

test "a pole that stops well short of another isn't clipped" {
  expect sketch_of([[(100, 300), (300, 300)], [(207, 500), (207, 319)]]).clips.is_empty()
}

test "two ends that nearly meet share one clip, which spans the gap" {
  sketch = sketch_of([[(100, 300), (200, 300)], [(210, 300), (310, 300)]])
  expect sketch.clips.map(clip => clip.gap) == [10.0]
}

test "a pole is clipped to itself where it loops" {
  sketch = sketch_of([[(100, 300), (300, 300), (300, 200), (200, 200), (200, 400)]])
  expect clip_places(sketch) == points([(200, 300)])
}

test "the eightieth clip is allowed, and one more is refused, at a crossing or at an end" {
  var grid = sketch_of([[(600, 300), (700, 300)]])
  for y in 200..400 by 25 { grid.add_stroke(points([(175, y), (450, y)])) }
  for x in 200..450 by 25 { grid.add_stroke(points([(x, 175), (x, 400)])) }
  expect grid.clips.size == 80
  expect grid.add_stroke(points([(650, 400), (650, each(250, 310))])) fails Refusal.too_tangled
}

test "a stroke is refused if it's tiny, endless or hopelessly tangled" {
  var empty = Sketch()
  expect empty.add_stroke(points([(100, 300), (110, 300)])) fails Refusal.too_short

  endless = List.filled_by(10, i => (100 + i % 2 * 700, 100 + i * 30))
  expect empty.add_stroke(points(endless)) fails Refusal.out_of_pole

  warp = List.filled_by(11, i => (200 + i % 2 * 240, 230 + i * 18))
  var woven = sketch_of([warp])
  expect woven.add_stroke(points(warp.map(((x, y)) => (y, x)))) fails Refusal.too_tangled
}
