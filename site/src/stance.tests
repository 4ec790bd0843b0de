// A tent that's brought back stands as it stood.
import ./helpers { sketch_of }
import ./motion { Hand }
import ./samples { Sample }
import ./tent { Tent }
import ./tent_helpers { brought_back, pitched, settle, watch, worst_gap }

test "a tent that's brought back at rest would stay where it stood" {
  var kept = pitched(Sample.all[each(0..6)].sketch())
  _ = kept.snip(2)
  settle(edit kept)
  var tent = brought_back(kept)
  expect tent.is_at_rest() and tent.has_fabric and tent.is_played_with
  expect tent.cords == kept.cords and tent.poles == kept.poles
  watch(edit tent, ticks: 120)
  expect worst_gap(tent, kept) < 2.0
}

test "a tent that's brought back from a tug and a gust settles without them, and gains no cord" {
  var kept = pitched(sketch_of([[(400, 520), (400, 220)]]))
  kept.blow()
  kept.set_hand(Hand { joint: 15, place: Vector(550.0, 270.0) })
  watch(edit kept, ticks: 100)
  var tent = brought_back(kept)
  expect tent.poles.worst_stray() > 100.0 and not tent.is_at_rest()
  settle(edit tent)
  expect tent.poles.worst_stray() < 3.0 and tent.cords.tied.is_empty()
}

test "a tent that's brought back half rigged keeps those cords, and gets the rest" {
  var kept = Tent(Sample.all[each(0..6)].sketch())
  watch(edit kept, ticks: 145)
  var tent = brought_back(kept)
  expect tent.cords == kept.cords and tent.cords.tied.size == 3
  expect not tent.has_fabric and not tent.is_played_with
  settle(edit tent)
  expect tent.has_fabric and tent.is_in_shape()
  expect tent.cords.tied[..4].map(cord => cord.id) == [1, 2, 3, 4]
}
