// However a tent is drawn and played with, it stays on its pegs and in its clips, and comes to
// rest.
import ./code { sketch_from }
import ./helpers { Doodle, doodled, points, ridged_tents, sketch_of }
import ./motion { Hand }
import ./samples { Sample }
import ./sketch { Sketch }
import ./tent { Tent }
import ./tent_helpers {
  expect_clear_doorway, expect_to_read_back, pitched, rub_out_and_compare, settle, snip_all, watch,
}
import ./vector { Vector }

fn expect_rigged(tent: Tent) {
  expect tent.poles.worst_stray() <= 10.0 or tent.cords.in_bag == 0
  expect_clear_doorway(tent)

  // Each cord is cut to the length that it has in the drawing.
  for cord in tent.cords.tied {
    expect cord.final_length == cord.span(tent.sketch.places()) and cord.final_length >= 45.0
  }
}

// The second rigging starts from wherever the poles have fallen, so it's much the rougher.
fn pitch_twice(sketch: Sketch) -> Tent {
  var tent = pitched(sketch)
  expect_rigged(tent)
  snip_all(edit tent)
  settle(edit tent)
  expect_to_read_back(tent)
  tent.rig_again()
  settle(edit tent)
  expect_rigged(tent)
  expect_to_read_back(tent)
  tent
}

test "any doodle stays in one piece while it's pitched, stripped and rigged again" (
  doodle: Doodle,
) {
  set_time_limit(5m)
  _ = pitch_twice(doodled(doodle))
}

type Move =
  | snip(u8)
  | strip
  | rig_again
  | blow
  | tug(joint: u8, x: u8, y: u8)
  | let_go
  | rub_out(u8)

// Each move is followed by a wait of so many ticks, so most of them catch the poles in mid-swing.
type Play = List<(Move, u8)> where it.size <= 8

fn make_move(edit tent: Tent, move: Move) {
  match move {
    :snip(id) => _ = tent.snip(Int(id) % 25)
    :strip => snip_all(edit tent)
    :rig_again => tent.rig_again()
    :blow => tent.blow()
    :let_go => tent.set_hand(none)
    :rub_out(pole) => rub_out_and_compare(edit tent, Int(pole) % tent.sketch.lines.size)
    :tug(joint, x, y) => {
      // A pointer can be dragged right off the picture.
      place = Vector(F64(Int(x) * 370 % 1400 - 200), F64(Int(y) * 230 % 1000 - 200))
      tent.set_hand(Hand { joint: Int(joint) * 7 % tent.poles.joints.size, place })
    }
  }
}

test "any doodle survives any play, and can then be rigged again" (doodle: Doodle, play: Play) {
  set_time_limit(10m)
  sketch = doodled(doodle)
  if sketch.joints.is_empty() { return }

  // By now it has up to six cords on.
  var tent = Tent(sketch)
  watch(edit tent, ticks: 300)
  for (move, ticks) in play {
    make_move(edit tent, move)
    watch(edit tent, ticks: Int(ticks))
    expect_to_read_back(tent)
    if tent.sketch.lines.is_empty() { break }
  }

  tent.set_hand(none)
  tent.rig_again()
  settle(edit tent)
  expect_rigged(tent)
  expect_to_read_back(tent)
}

test "each sample survives being wrenched about in a gale" {
  var tent = pitched(Sample.all[each(0..6)].sketch())
  tent.blow()
  for i in 0..240 {
    side = if i / 20 % 2 == 0 { 9000.0 } else { -9000.0 }
    tent.set_hand(Hand { joint: 12, place: Vector(side, side) })
    watch(edit tent)
  }

  tent.set_hand(none)
  settle(edit tent)
}

// Pegs and lengths.

test "a long pole under a heavy load stays on its peg" {
  _ = pitch_twice(sketch_of([[(470, 100), (310, 450), (400, 170), (540, 520)]]))
}

// When links were springs, this was shown 10 cm off its peg in mid-swing.
test "a star stays on its pegs when all its cords go at once" {
  _ = pitch_twice(sketch_of([
    [(360, 520), (480, 160), (600, 520), (290, 300), (670, 300), (360, 520)],
  ]))
}

// This went wrong while the links took no account of the ground.
test "a long pole that lands on its end isn't squashed" {
  _ = pitch_twice(sketch_of([
    [(90, 440), (40, 10), (350, 460), (780, 410)],
    [(830, 80), (950, 390), (710, 80), (610, 330)],
    [(470, 370), (70, 530)],
  ]))
}

// These once lay so flat that they couldn't buckle, and their cords crushed them end to end.
test "a pole that has fallen flat is bent back into shape" {
  strokes: List<List<(Int, Int)>> = [
    [(636, 286), (216, 476), (543, 426)],
    [(400, 450), (540, 450), (470, 380), (610, 380)],
    [(470, 380), (610, 380), (610, 310), (540, 310)],
  ]
  tent = pitch_twice(sketch_of([strokes[each(0..3)]]))
  expect tent.poles.worst_stray() <= 10.0 and tent.cords.in_bag > 0
}

// Clips.

test "a clip holds a hairpin shut" {
  _ = pitch_twice(sketch_of([[(770, 370), (170, 140), (890, 390)]]))
}

// This once levered a clip nearly 6 cm open.
test "the clips hold a knot of sharp corners together" {
  _ = pitch_twice(sketch_of([
    [(610, 310), (400, 310), (470, 450), (540, 520), (610, 450), (400, 310)],
    [(540, 450), (540, 450), (610, 450), (470, 380), (610, 450), (540, 450)],
    [(540, 520), (400, 310), (470, 520), (610, 450), (540, 520)],
  ]))
}

test "a ridge stays on both tips when every cord is snipped" {
  sketch = ridged_tents(each(300, 305))
  var tent = pitched(sketch)
  snip_all(edit tent)
  settle(edit tent)
  expect sketch.clips.size == 2
  expect sketch.split_by_pole(tent.poles.places)[2].all(place => place.y < 400.0)
}

test "poles that press toward each other are kept as far apart as they were drawn" {
  _ = pitch_twice(sketch_of([
    [(300, 520), (475, 420), (475, 260), (300, 160)],
    [(660, 520), (485, 420), (485, 260), (660, 160)],
  ]))
}

// With a touch's clip only as stiff as the others, these opened one by about 8 cm.
test "a tiny scribble that hangs by a touch stays on as it whips straight" {
  codes = [
    "rose.9sg89qft9jg8.a7f39qflalfd",
    "rose.9qg89lfo9cg8.agg8ahfo9rfoa6fs9ofhadf1",
  ]
  _ = pitch_twice(sketch_from(codes[each(0..2)]) else panic("the code is damaged"))
}

test "a touch's clip doesn't buzz, or shake itself open" {
  codes = [
    "rose.ameva8fcanes.amg8agfla7fb9tfg9jf8",
    "rose.9vg8a1fo9dg8.a8f29sfca0fnaig8",
    "rose.a5f69vfgamf0.9mg89kft9cg8",
    "rose.alfba3fj9ofoaefga1f89ef4.9sg8agg8a2ft9ofp9mg8",
  ]
  _ = pitch_twice(sketch_from(codes[each(0..4)]) else panic("the code is damaged"))
}

// Coming to rest.

// This once thrashed forever, because the forces at its hairpin didn't quite balance.
test "a pole that's folded back on itself comes to rest" {
  _ = pitch_twice(sketch_of([[(400, 450), (540, 450), (470, 450), (470, 170)]]))
}

test "a pole that retraces itself exactly comes to rest" {
  _ = pitch_twice(sketch_of([[(540, 520), (400, 450)], [(470, 380), (540, 520), (470, 380)]]))
}

test "a pole that's drawn twice over, and so is heavy with clips, comes to rest" {
  _ = pitch_twice(sketch_of([[(400, 460), (40, 500)], [(400, 460), (40, 500)]]))
}

// This and the next went wrong while the links took no account of the ground and the trees.
test "a loose frame stops shuffling on the ground" {
  _ = pitch_twice(sketch_of([
    [(470, 310), (470, 450), (470, 310), (470, 310), (470, 450)],
    [(540, 450), (470, 520)],
    [(540, 450), (400, 380), (540, 450), (400, 310), (610, 450)],
  ]))
}

test "a frame that's wedged against a tree comes to rest" {
  _ = pitch_twice(sketch_of([
    [(400, 450), (540, 520), (610, 310), (400, 380)],
    [(540, 310), (610, 310), (470, 380), (470, 450), (540, 380)],
    [(400, 380), (540, 380)],
  ]))
}

// These once shivered forever, when each link tried to allow for how fast it was swinging.
test "a scribble the size of a hat comes to rest" {
  strokes: List<List<(Int, Int)>> = [
    [(431, 515), (413, 493), (436, 500), (412, 484), (408, 497), (413, 492), (413, 495)],
    [(434, 450), (423, 470), (418, 447), (425, 471), (441, 475), (424, 480)],
    [(400, 523), (403, 499), (424, 509), (407, 492), (412, 514), (435, 483), (430, 520)],
  ]
  _ = pitch_twice(sketch_of([strokes[each(0..3)]]))
}

test "a short loop that's pressed flat between two pegs comes to rest" {
  codes = [
    "rose.d6g8ctfqcsg8cqfrckfgcrg8dcfndcfddeg8",
    "rose.dnerdbfacvfpcng8cvfhd3f4d0ffcog8d3fsdgfjddg8dofsdqg8",
  ]
  _ = pitch_twice(sketch_from(codes[each(0..2)]) else panic("the code is damaged"))
}

test "a loop of three links between two close pegs comes to rest, however it leans" {
  set_time_limit(5m)
  gap = each(-2..=2)
  for low in -4..=4 {
    for high in -12..=12 by 2 {
      var sketch = Sketch()
      sketch.add_line(points([
        (413, 506),
        (412, 520),
        (412 + low, 507),
        (412 + high, 496),
        (412 + gap, 520),
        (428, 503),
        (428, 493),
      ]))
      expect pitched(sketch).has_fabric
    }
  }
}

test "a tent that came to rest on the point of buckling comes back at rest" {
  _ = pitch_twice(sketch_of([[(540, 450), (400, 450), (470, 450)]]))
}
