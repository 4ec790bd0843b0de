import ./helpers { sketch_of }
import ./samples { Sample }
import ./tent_helpers { expect_clear_doorway, pitched, settle, snip_all, watch }

fn hook() -> Sketch {
  sketch_of([[(400, 520), (400, 400), (440, 320), (520, 290), (580, 310)]])
}

test "a straight mast needs no cords" {
  tent = pitched(sketch_of([[(400, 520), (400, 320)]]))
  expect tent.has_fabric and tent.cords.in_bag == 24
}

test "a hook's first cord goes from its tip to a stake" {
  tent = pitched(hook())
  expect tent.poles.joints[tent.cords.tied[0].joint].drawn == Vector(580.0, 310.0)
  expect tent.cords.tied[0].anchor is :stake(_)
  expect tent.poles.worst_stray() <= 10.0
}

test "a pole that's drawn in midair is hung from the trees" {
  tent = pitched(sketch_of([[(400, 200), (560, 200)]]))
  expect tent.cords.tied.size >= 2 and tent.cords.tied.all(cord => cord.anchor is :tree(_))
  expect tent.poles.worst_stray() <= 10.0
}

test "a knot that's drawn in midair needs cords, and drops when they're snipped" {
  var sketch = Sketch()
  sketch.add_stroke(List.filled_by(240, i => {
    angle = F64(i) * 0.2094
    Vector(400.0 + F64(i) * 0.05, 200.0) + Vector(angle.cos(), angle.sin()) * 12.0
  }))

  var tent = pitched(sketch)
  expect sketch.clips.size > 70 and not tent.cords.tied.is_empty()
  snip_all(edit tent)
  var ticks = 0
  while ticks < 240 and tent.poles.places.all(place => place.y < 515.0) {
    watch(edit tent)
    ticks += 1
  }

  expect ticks < 240
}

test "each sample is held in shape, with cords to spare" {
  sample = each(0..6)
  tent = pitched(Sample.all[sample].sketch())
  expect tent.poles.worst_stray() <= 10.0
  expect tent.cords.tied.size == [5, 10, 10, 14, 5, 4][sample]
  expect_clear_doorway(tent)
}

test "a tent whose roof is best pulled straight down gets no stake in its doorway" {
  tent = pitched(sketch_of([
    [
      (250, 520), (250, 220), (370, 220), (370, 330), (590, 330), (590, 220), (710, 220),
      (710, 520),
    ],
  ]))
  expect tent.door?.sill == Vector(480.0, 520.0) and tent.poles.worst_stray() <= 10.0
  expect_clear_doorway(tent)
}

test "a tent that needs more cords than there are is pitched with what there is" {
  tent = pitched(sketch_of([List.filled_by(14, i => (100 + i * 55, 400 - i % 2 * 200))]))
  expect tent.has_fabric and tent.cords.in_bag == 0
  expect tent.poles.worst_stray() > 10.0
}

test "snipped cords stay off until the tent is rigged again" {
  var tent = pitched(hook())
  while tent.tightest_cord() is some(cord) { expect tent.snip(cord.id) == cord }
  settle(edit tent)
  expect tent.cords.in_bag == 24 and tent.poles.worst_stray() > 150.0

  tent.rig_again()
  settle(edit tent)
  expect tent.cords.in_bag < 24 and tent.poles.worst_stray() <= 10.0
}
