import ./helpers { short_mast_code, short_mast_line, sketch_of }
import ./samples { Sample }
import ./tent_helpers { opened, pitched, settle }

// The short mast, standing as it was drawn.
const mast_shape = "a000g800a000fk00a000f000"

// It has a cord from its tip to a stake, and another to the left tree.
test "a link that was copied today will still mean the same" {
  read = opened("{short_mast_code}-rigging-02h200g03.02i6000017-{mast_shape}")
  expect read.flaw is none and read.tent.is_rigging and read.tent.has_fabric
  expect read.tent.poles.places[2] == Vector(320.0, 480.0)
  expect read.tent.cords.tied is [staked, hung]
    and (staked.id, hung.id) == (3, 17)
    and staked.anchor == :stake(Vector(480.0, 520.0))
    and hung.anchor == :tree(Vector(22.0, 74.5))
    and staked.length == staked.final_length + 0.5
  expect read.tent.cords.in_bag == 22 and read.tent.cords.next_id == 18
}

test "a tent that hasn't been played with has its sketch's code, and goes up afresh" {
  tent = pitched(sketch_of([[(320, 520), (320, 480)]]))
  expect tent_code_of(tent) == "marigold.{short_mast_line}"
  expect opened(tent_code_of(tent)) == Opened { tent: Tent(tent.sketch) }
}

fn flaw_with_cords(cords: Str) -> Flaw? { flaw_of("-swinging-{cords}-{mast_shape}") }

fn flaw_of(stance: Str) -> Flaw? {
  read = opened(short_mast_code + stance)
  if read.flaw is not none { expect read.tent == opened(short_mast_code).tent }
  read.flaw
}

test flaw_of {
  "-swinging--a000g800a000fk00a000f000"  => none
  "-"                                    => some(:garbled)
  "-flying--a000g800a000fk00a000f000"    => some(:garbled)
  "-swinging--a000g800a000fk00a000f00"   => some(:garbled)
  "-swinging--a000g800a000fk00a000f0é"   => some(:garbled)
  "-swinging--a000g800a000fk00a000f000-" => some(:garbled)
  "-swinging--d400g800d400fk00d400f000"  => some(:off_peg)
  "-swinging--a000g800a000fk00a000e000"  => some(:wrong_length)
}

test flaw_with_cords {
  "02h20000999999999"   => none
  "02h200001000000000"  => some(:garbled)
  "02h20000"            => some(:garbled)  // This has no id.
  "02h200001."          => some(:garbled)
  "02h200001.02h200001" => some(:garbled)
  "03h200001"           => some(:thin_air)  // There's no joint 3.
  "020300001"           => some(:thin_air)
  "02is00001"           => some(:thin_air)  // This is one past the last tree.
  "020200001"           => some(:badly_tied)
  "020000001"           => some(:badly_tied)
}

test "a code can hold every cord of the supply, and no more" {
  cords = List.filled_by(25, i => "02h20000{i + 1}")
  expect flaw_with_cords(cords[..24].join(".")) is none
  expect flaw_with_cords(cords.join(".")) == :too_many_cords
}

fn snipped(sample: Sample) -> Tent {
  var tent = pitched(sample.sketch())
  _ = tent.snip(2)
  settle(edit tent)
  tent
}

test "a tent at rest comes back at rest, but not if its cords have been taken out of its code" {
  tent = snipped(Sample.all[each(0..6)])
  code = tent_code_of(tent)
  expect opened(code).tent.is_at_rest() and tent_code_of(opened(code).tent) == code
  expect opened(code).tent.tightest_cord()?.id == tent.tightest_cord()?.id

  bare = opened(code.replace(code.split('-').list()[2], ""))
  expect bare.flaw is none and bare.tent.cords.in_bag == 24 and not bare.tent.is_at_rest()
}

test "a pole in midair isn't at rest, whatever its code says" {
  read = opened("rose.a0a0aka0-resting--a000a000ak00a000")
  expect read.flaw is none and not read.tent.is_at_rest()
}

test "a link that's cut short never passes for another tent as it stands" {
  code = "{short_mast_code}-swinging-02h200001.02h200002-{mast_shape}"
  for size in 0..code.size { expect tent_from(code[..size])?.tent.is_played_with != true }
}
