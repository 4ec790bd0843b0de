import ./code { code_of, sketch_from }
import ./helpers { Doodle, Huddle, add_grid, doodled, huddled, points, sketch_of }

fn clip_places(sketch: Sketch) -> List<Vector> {
  sketch.clips.map(clip => clip.second.place(sketch.places()).rounded())
}

test "poles are clipped where they cross, and pegged where they meet the ground" {
  sketch = sketch_of([[(200, 520), (500, 120)], [(500, 520), (200, 120)]])
  expect clip_places(sketch) == points([(350, 320)])
  pegs = sketch.joints.filter(joint => joint.is_pegged()).map(joint => joint.drawn)
  expect pegs == points([(200, 520), (500, 520)])
  expect sketch.pole_length() == 1000.0
}

test "a crossing at a joint of both poles gets one clip" {
  expect clip_places(sketch_of([[(100, 300), (300, 300)], [(200, 200), (200, 400)]]))
    == points([(200, 300)])
}

test "a pole that stops just short of another, on it or just past it gets one clip" {
  sketch = sketch_of([[(100, 300), (300, 300)], [(207, 500), (207, each(282..=318))]])
  expect clip_places(sketch) == points([(207, 300)])
}

test "a pole that stops well short of another isn't clipped" {
  expect sketch_of([[(100, 300), (300, 300)], [(207, 500), (207, 319)]]).clips.is_empty()
}

test "two ends that nearly meet share one clip, which spans the gap" {
  sketch = sketch_of([[(100, 300), (200, 300)], [(210, 300), (310, 300)]])
  expect sketch.clips.map(clip => clip.gap) == [10.0]
}

test "a pole is clipped to itself where it loops" {
  sketch = sketch_of([[(100, 300), (300, 300), (300, 200), (200, 200), (200, 400)]])
  expect clip_places(sketch) == points([(200, 300)])
}

test "the eightieth clip is allowed, and one more is refused, at a crossing or at an end" {
  var grid = sketch_of([[(600, 300), (700, 300)]])
  add_grid(edit grid)
  expect grid.clips.size == 80
  expect grid.add_stroke(points([(650, 400), (650, each(250, 310))])) fails Refusal.too_tangled
}

test "a stroke is refused if it's tiny, endless or hopelessly tangled" {
  var empty = Sketch()
  expect empty.add_stroke(points([(100, 300), (110, 300)])) fails Refusal.too_short

  endless = List.filled_by(10, i => (100 + i % 2 * 700, 100 + i * 30))
  expect empty.add_stroke(points(endless)) fails Refusal.out_of_pole

  warp = List.filled_by(11, i => (200 + i % 2 * 240, 230 + i * 18))
  var woven = sketch_of([warp])
  expect woven.add_stroke(points(warp.map(((x, y)) => (y, x)))) fails Refusal.too_tangled
}

test "a line that's taken out takes its pegs and clips, and leaves the others and the color" {
  strokes: List<List<(Int, Int)>> = [
    [(200, 520), (500, 120)],
    [(500, 520), (200, 120)],
    [(150, 440), (550, 440)],
  ]
  var sketch = sketch_of(strokes)
  sketch.dye = :lime
  rest = sketch.without_line(1)
  expect rest.lines == [sketch.lines[0], sketch.lines[2]] and rest.dye == :lime
  expect clip_places(rest) == points([(260, 440)]) and rest.pegs() == [0]
  expect rest.pole_length() == 900.0
}

test "the length of a line that's taken out can be drawn again" {
  long = List.filled_by(7, i => (100 + i % 2 * 700, 100 + i * 30))
  var sketch = sketch_of([long])
  expect sketch.add_stroke(points(long)) fails Refusal.out_of_pole
  sketch = sketch.without_line(0)
  sketch.add_stroke(points(long))
}

test "any line can be taken out, which leaves what a link without it would give" (
  doodle: Doodle,
  huddle: Huddle,
) {
  set_time_limit(2m)
  for sketch in [doodled(doodle), huddled(huddle)] {
    for pole in 0..sketch.lines.size {
      var parts = code_of(sketch).split('.').list()
      _ = parts.remove(pole + 1)
      rest = sketch.without_line(pole)
      expect sketch_from(parts.join(".")) == rest

      // It's never refused, since the other poles need just the clips that they did.
      needed = clips_of(sketch.joints).count(clip => {
        [clip.first, clip.second].all(spot => sketch.joints[spot.joint].pole != pole)
      })

      expect clips_of(rest.joints).size == needed
    }
  }
}
