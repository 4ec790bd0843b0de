import ./sketch { Sketch }
import ./vector { Vector }

pub fn points(pairs: [(Int, Int)]) -> List<Vector> { pairs.map(((x, y)) => Vector(F64(x), F64(y))) }

// A generated stroke, which may wander off the picture or underground.
pub type Scribble = List<(u8, u8)> where it.size <= 6

// Generated numbers lean toward zero, so they're multiplied to spread them over the picture.
pub fn scribbled(scribble: Scribble) -> List<Vector> {
  points(scribble.map(((x, y)) => ((400 + Int(x) * 70) % 1000, (520 + Int(y) * 530) % 600)))
}

pub fn sketch_of(strokes: [List<(Int, Int)>]) -> Sketch {
  var sketch = Sketch()
  for stroke in strokes { sketch.add_stroke(points(stroke)) }
  sketch
}

pub type Doodle = List<Scribble> where it.size <= 4

pub fn doodled(doodle: Doodle) -> Sketch {
  var sketch = Sketch()
  for scribble in doodle {
    sketch.add_stroke(scribbled(scribble)) catch _ { continue }
  }

  sketch
}

// Two tents with their tips drawn at y = 300, and a level ridge pole across both.
pub fn ridged_tents(y: Int) -> Sketch {
  sketch_of([
    [(200, 520), (320, 300), (440, 520)],
    [(520, 520), (640, 300), (760, 520)],
    [(240, y), (720, y)],
  ])
}

// A few strokes in a small patch at ground level, where they often graze each other and themselves.
pub type Huddle = List<Scribble> where it.size <= 3

pub fn huddled(huddle: Huddle) -> Sketch {
  var sketch = Sketch()
  for i, scribble in huddle {
    stroke = scribble.map(((x, y)) => (400 + i * 45 + Int(x) * 37 % 90, 520 - Int(y) * 53 % 140))
    sketch.add_stroke(points(stroke)) catch _ { continue }
  }

  sketch
}

// A mast of two links, from (320, 520) up to (320, 480).
pub const short_mast_line = "a0g8a0fka0f0"
pub const short_mast_code = "rose.{short_mast_line}"

// Adds eight level poles, and upright ones that cross them all. Ten of those use up the 80 clips.
pub fn add_grid(edit sketch: Sketch, uprights: Int = 10) {
  for y in 200..400 by 25 { sketch.add_stroke(points([(175, y), (450, y)])) }
  for x in 200..200 + 25 * uprights by 25 { sketch.add_stroke(points([(x, 175), (x, 400)])) }
}

// A bracket whose long side is `gap` to the right of x = 700, and whose ends are far from there.
pub fn bracket_stroke(gap: Int, raised_by: Int = 0) -> List<(Int, Int)> {
  [(780, 470), (700 + gap, 440), (700 + gap, 380), (780, 350)].map(((x, y)) => (x, y - raised_by))
}

// A mast and a bracket that touches it, beside a grid that leaves no clip for their touch.
pub fn bracket_and_grid() -> Sketch {
  var sketch = sketch_of([[(700, 520), (700, 100)], bracket_stroke(10, raised_by: 200)])
  add_grid(edit sketch)
  sketch
}

// The code of a mast and a bracket that touches it, with the bracket standing 1 m from the mast.
pub fn adrift_bracket_code(phase: Str) -> Text {
  drawing = "marigold.lsg8lsfklsf0lseclsdolsd4lscglsbs.nofan7f0mmemm9eam6dom9d6mmcqn7cgnoc6"
  mast = "ls00g800ls00fk00ls00f000ls00ec00ls00do00ls00d400ls00cg00ls00bs00"
  bracket = "qs00fa00qb00f000pq00em00pd00ea00pa00do00pd00d600pq00cq00qb00cg00qs00c600"
  "{drawing}-{phase}--{mast}{bracket}"
}
