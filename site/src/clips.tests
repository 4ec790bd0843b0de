import ./code { code_of, sketch_from }
import ./fabric { panels_of }
import ./helpers { Huddle, add_grid, bracket_stroke, huddled, points, ridged_tents, sketch_of }
import ./samples { Sample }
import ./sketch { Sketch }

fn clips_and_panels(sketch: Sketch) -> (Int, Int) { (sketch.clips.size, panels_of(sketch).size) }

test "a ridge is clipped to two tents if it touches their tips or crosses their sides" {
  (y, clips, panels) = each((305, 2, 3), (300, 2, 3), (285, 0, 2), (330, 4, 5))
  expect clips_and_panels(ridged_tents(y)) == (clips, panels)
}

test "a ridge's clips run straight from it to the tips" {
  sketch = ridged_tents(each(300, 305))
  drawn = sketch.places()
  expect sketch.clips.size == 2
  for i, clip in sketch.clips {
    tip = sketch.lines[i].min_by(joint => joint.y) else panic("the line is empty")
    expect clip.gap.is_near(tip.y - sketch.lines[2][0].y, 1e-9)
    for spot in [clip.first, clip.second] {
      expect spot.place(drawn).x.is_near([320.0, 640.0][i], 6.0)
    }
  }
}

test "a ridge is clipped to two domes" {
  var sketch = Sketch()
  for middle in [320.0, 640.0] {
    sketch.add_stroke(List.filled_by(33, i => {
      angle = (F64(i) * 180.0 / 32.0).to_radians()
      Vector(middle + 120.0 * angle.cos(), 520.0 - 200.0 * angle.sin())
    }))
  }

  sketch.add_stroke(points([(240, 315), (720, 315)]))
  expect clips_and_panels(sketch) == (2, 3)
}

test "poles that run side by side share one clip, for a friend too" {
  sketch = sketch_of([
    [(300, 520), (475, 420), (475, 260), (300, 160)],
    [(660, 520), (485, 420), (485, 260), (660, 160)],
  ])
  expect clips_and_panels(sketch) == (1, 1) and sketch.clips[0].gap == 10.0
  expect sketch_from(code_of(sketch)) == sketch
}

test "a pole is clipped to itself at a waist, but not across a corner" {
  waisted = sketch_of([
    [
      (330, 520), (474, 400), (474, 340), (380, 200), (580, 200), (486, 340), (486, 400),
      (630, 520),
    ],
  ])
  expect clips_and_panels(waisted) == (1, 2)
  expect 340.0 <= waisted.clips[0].first.place(waisted.places()).y <= 400.0
  expect clips_and_panels(sketch_of([[(440, 520), (480, 200), (520, 520)]])) == (0, 1)
}

test "walls that are pegged side by side need no clip" {
  hut = [(200, 520), (200, 340), (300, 240), (400, 340), (400, 520)]
  expect clips_and_panels(sketch_of([hut, hut.map(((x, y)) => (x + 210, y))])) == (0, 2)
}

test "each ready-made tent has only the clips of its crossings and ends" {
  expect Sample.all.map(sample => sample.sketch().clips.size) == [6, 7, 6, 5, 4, 5]
}

test "poles that touch are accepted when no clip is left for them" {
  var sketch = Sketch()
  add_grid(edit sketch)
  grid_clips = copy sketch.clips
  sketch.add_stroke(points([(700, 520), (700, 300)]))
  sketch.add_stroke(points(bracket_stroke(10)))
  expect sketch.lines.size == 20 and sketch.clips.size == 80 and sketch.clips == grid_clips
  expect sketch_from(code_of(sketch)) == sketch
}

test "a touch that went without a clip gets one when a line is taken out" {
  var sketch = sketch_of([[(700, 520), (700, 300)], bracket_stroke(10)])
  add_grid(edit sketch)
  expect sketch.clips.size == 80 and not sketch.clips.any(clip => clip.is_touch)
  clips = sketch.without_line(2).clips
  expect clips.size == 71 and clips[70].is_touch and clips[70].gap == 10.0
}

test "poles touch at 17 cm, and not at 18" {
  (gap, gaps) = each((17, "17"), (18, ""))
  sketch = sketch_of([[(700, 520), (700, 300)], bracket_stroke(gap)])
  expect sketch.clips.map(clip => "{clip.gap}").join(" ") == gaps
}

test "slanting poles that are just 18 cm apart don't touch by a rounding error" {
  var sketch = Sketch()
  sketch.add_line(points(List.filled_by(30, i => (100 + i * 16, 100 + i * 12))))
  beside = List.filled_by(20, i => (178 + i * 16, 136 + i * 12))
  sketch.add_line(points([(190, 110)] + beside + [(510, 350)]))
  expect sketch.clips == []
}

test "poles that part and touch again get a clip each time" {
  mast = [(700, 520), (700, 100)]
  wave = bracket_stroke(10) + bracket_stroke(14, raised_by: 200)
  expect sketch_of([mast, wave]).clips.map(clip => clip.gap) == [10.0, 14.0]
}

test "one peg doesn't hold two poles together" {
  var sketch = Sketch()
  sketch.add_line(points([(700, 520), (750, 520), (800, 520)]))
  sketch.add_line(points([(730, 470), (740, 506), (760, 506), (770, 470)]))
  expect sketch.clips.map(clip => clip.gap) == [14.0]
}

test "the last clips go to crossings first, and then to the oldest touches" {
  var sketch = sketch_of([[(700, 520), (700, 100)], bracket_stroke(10)])
  sketch.add_stroke(points(bracket_stroke(14, raised_by: 200)))
  add_grid(edit sketch, uprights: 9)
  (bottom, gaps) = each((330, "10 14"), (355, "10"), (400, ""))
  sketch.add_stroke(points([(425, 175), (425, bottom)]))
  expect sketch.clips.size == 80
  expect sketch.clips.filter(clip => clip.gap > 0.0).map(clip => "{clip.gap}").join(" ") == gaps
}

// What follows is a slow model of the rule, which shares none of the search. It puts dots along the
// poles and measures every pair of them. Any place is within half a centimeter of a dot, so its
// distances can be out by one.
const surely_near = 17.0
const maybe_near = 19.01

data Dot { pole: Int, along: F64, place: Vector, is_peg: Bool }

fn dots_of(sketch: Sketch) -> List<Dot> {
  var dots = List<Dot>()
  for i, joint in sketch.joints {
    (pole, from) = (joint.pole, joint.drawn)
    dots.push(Dot { pole, along: F64(i), place: from, is_peg: from.y == 520.0 })
    if sketch.joints.get(i + 1)?.pole != pole { continue }
    to = sketch.joints[i + 1].drawn
    steps = from.distance_to(to).ceil().to_int_clamped()
    for step in 1..steps {
      share = F64(step) / F64(steps)
      dots.push(Dot { pole, along: F64(i) + share, place: from.blend(to, share), is_peg: false })
    }
  }

  dots
}

// A pair of dots, of which the first was drawn first.
type DotPair = (Int, Int)

fn dots_at(clip: Clip, dots: [Dot]) -> DotPair {
  ends = [clip.first, clip.second].map(spot => {
    along = F64(spot.joint) + spot.share
    nearest = dots.min_by(dot => (dot.along - along).abs()) else panic("there are no dots")
    dots.partition_point(dot => dot.along < nearest.along)
  })

  (min(ends[0], ends[1]), max(ends[0], ends[1]))
}

// Two fingers slide from a pair of dots to all that they can reach while they're under `limit`
// apart.
fn slide(dots: [Dot], start: DotPair, limit: F64) -> Set<DotPair> {
  var reached = Set<DotPair>(), waiting: List<DotPair> = [start]
  while waiting.pop() is some((a, b)) {
    if a > b or dots[a].place.distance_to(dots[b].place) >= limit or reached.has((a, b)) {
      continue
    }

    reached.add((a, b))
    for next_a in max(a - 1, 0)..min(a + 2, dots.size) {
      for next_b in max(b - 1, 0)..min(b + 2, dots.size) {
        is_same_poles = dots[next_a].pole == dots[a].pole and dots[next_b].pole == dots[b].pole
        if is_same_poles { waiting.push((next_a, next_b)) }
      }
    }
  }

  reached
}

// Whether the fingers meet, as they do in a corner, or each passes a peg.
fn needs_no_clip(stretch: Set<DotPair>, dots: [Dot]) -> Bool {
  stretch.any(((a, b)) => a == b)
    or (stretch.any(((a, _)) => dots[a].is_peg) and stretch.any(((_, b)) => dots[b].is_peg))
}

test "any poles that are drawn near each other are held together there" (huddle: Huddle) {
  set_time_limit(5m)
  sketch = huddled(huddle)
  if sketch.clips.size == 80 { return }
  dots = dots_of(sketch)
  clipped = sketch.clips.map(clip => dots_at(clip, dots))
  var held = Set<DotPair>()
  for b in 0..dots.size {
    for a in 0..b {
      if dots[a].place.distance_to(dots[b].place) >= surely_near or held.has((a, b)) { continue }
      stretch = slide(dots, (a, b), maybe_near)
      expect clipped.any(pair => stretch.has(pair)) or needs_no_clip(stretch, dots)
      for pair in stretch { held.add(pair) }
    }
  }
}

test "a touch's clip is the only thing that holds its stretch, and is where that's narrowest" (
  huddle: Huddle,
) {
  set_time_limit(5m)
  sketch = huddled(huddle)
  (dots, drawn) = (dots_of(sketch), sketch.places())
  clipped = sketch.clips.map(clip => dots_at(clip, dots))
  for i, clip in sketch.clips {
    if not clip.is_touch { continue }
    expect clip.gap < 18.0
    expect clip.gap.is_near(clip.first.place(drawn).distance_to(clip.second.place(drawn)), 1e-9)
    stretch = slide(dots, clipped[i], surely_near)
    expect clipped.count(pair => stretch.has(pair)) <= 1 and not needs_no_clip(stretch, dots)
    expect stretch.all(((a, b)) => dots[a].place.distance_to(dots[b].place) > clip.gap - 1e-9)
  }
}
