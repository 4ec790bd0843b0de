import ./helpers { Doodle, sketch_of }
import ./stroke { link_lengths }

fn after(seconds: Int, sketch: Sketch, cords: [Cord] = []) -> Motion {
  var motion = Motion(sketch)
  for _ in 0..seconds * 120 { motion.advance(cords, Surroundings { drag: 6.0 }) }
  motion
}

fn tip(motion: Motion) -> Vector { motion.places[motion.places.size - 1] }

fn mast() -> Sketch { sketch_of([[(400, 520), (400, 320)]]) }

fn guy_line(length: F64) -> Cord {
  Cord { id: 1, joint: 10, anchor: :stake(Vector(600.0, 520.0)), length, final_length: length }
}

test "a bent pole straightens, and its peg stays put" {
  sketch = sketch_of([[(400, 520), (400, 420), (500, 420)]])
  motion = after(4, sketch)
  expect motion.places[0] == Vector(400.0, 520.0)
  expect tip(motion).distance_to(Vector(400.0, 520.0 - sketch.pole_length())) < 0.5
  expect motion.top_speed() < 1.0
}

test "a pole keeps its length to a millimeter while it whips straight" {
  sketch = sketch_of([[(400, 520), (400, 320), (600, 320)]])
  var motion = Motion(sketch)
  for _ in 0..120 {
    motion.advance([], Surroundings { drag: 0.0 })
    expect link_lengths(motion.places).sum().is_near(sketch.pole_length(), 0.1)
  }
}

test "a loose pole falls and lies on the ground" {
  expect after(4, sketch_of([[(300, 400), (400, 450)]])).places
    .all(place => 519.9 < place.y <= 520.0)
}

test "any loose frame falls as fast as a stone, however it's clipped" (doodle: Doodle) {
  var sketch = Sketch()
  for scribble in doodle {
    stroke = scribble.map(((x, y)) => Vector(F64(Int(x) * 37 % 80), F64(Int(y) * 53 % 80)))
    sketch.add_stroke(stroke.map(point => point + Vector(440.0, 240.0))) catch _ { continue }
  }

  if sketch.joints.is_empty() { return }
  var motion = Motion(sketch)
  for _ in 0..6 { motion.advance([], Surroundings { drag: 0.0 }) }

  // The poles' forces on each other cancel out, so after 1/20 s the whole is falling at 30 cm/s.
  var mass = 0.0, momentum = 0.0
  for i, bead in motion.beads {
    mass += 1.0 / bead.mobility
    momentum += motion.velocities[i].y / bead.mobility
  }

  expect (momentum / mass).is_near(30.0, 0.01)
}

test "a short cord bends a pole until the cord reaches" {
  motion = after(4, mast(), cords: [guy_line(220.0)])
  expect 220.0 < tip(motion).distance_to(Vector(600.0, 520.0)) < 221.0
}

test "a slack cord changes nothing" {
  expect after(1, mast(), cords: [guy_line(400.0)]).places == after(1, mast()).places
}

test "a cord between two poles pulls both alike" {
  sketch = sketch_of([[(400, 520), (400, 320)], [(500, 520), (500, 320)]])
  cord = Cord { id: 1, joint: 10, anchor: :joint(21), length: 60.0, final_length: 60.0 }
  motion = after(4, sketch, cords: [cord])
  expect (motion.places[10].x.round(), motion.places[21].x.round()) == (420.0, 480.0)
}

test "a clip holds two poles together as they struggle" {
  sketch = sketch_of([[(300, 520), (300, 350), (520, 350)], [(480, 520), (480, 300)]])
  places = after(2, sketch).places
  clip = sketch.clips[0]
  expect clip.first.place(places).distance_to(Vector(480.0, 350.0)) > 10.0
  expect clip.first.place(places).distance_to(clip.second.place(places)) < 0.5
}

test "a pole that's knocked doesn't rattle in its clip" {
  // These are in midair, so only the clip across their 10 cm gap can bring them to one speed.
  var motion = Motion(sketch_of([[(100, 200), (200, 200)], [(210, 200), (310, 200)]]))
  for i in 0..6 { motion.velocities[i].x = 100.0 }
  for _ in 0..12 { motion.advance([], Surroundings { drag: 0.0 }) }
  expect motion.velocities[0].x.is_near(motion.velocities[11].x, 1.0)
}
