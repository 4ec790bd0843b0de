// Runs a tent without a page, and checks it on the way. The checks work out each rule in their own
// way, so don't merge them with the code that they check.
import ./cord { Cord }
import ./fabric { door_in, panels_of }
import ./sketch { Sketch }
import ./stroke { link_lengths }
import ./tent { Tent }
import ./tent_code { Opened, tent_code_of, tent_from }
import ./vector { Vector }

// Any tick may be the one that a frame shows, so each is checked.
pub fn watch(edit tent: Tent, ticks: Int = 1) {
  for _ in 0..ticks {
    tent.advance()
    expect_in_one_piece(tent)
  }
}

pub fn settle(edit tent: Tent) {
  for _ in 0..120 * 60 {
    if tent.is_at_rest() { return expect_loose_poles_down(tent) }
    watch(edit tent)
  }

  panic("the tent was still moving after a minute")
}

pub fn pitched(sketch: Sketch) -> Tent {
  var tent = Tent(sketch)
  settle(edit tent)
  tent
}

pub fn snip_all(edit tent: Tent) {
  while tent.tightest_cord() is some(cord) { _ = tent.snip(cord.id) }
}

pub fn brought_back(kept: Tent) -> Tent {
  var tent = Tent(kept.sketch)
  tent.bring_back(kept.stance())
  tent
}

pub fn worst_gap(tent: Tent, other: Tent) -> F64 {
  gaps = List.filled_by(tent.poles.places.size, i => {
    tent.poles.places[i].distance_to(other.poles.places[i])
  })

  gaps.max() else 0.0
}

// The poles are drawn 6 cm thick, so none of these gaps would show.
fn expect_in_one_piece(tent: Tent) {
  (places, simulated) = (tent.poles.places, tent.stance().places)
  for clip in tent.sketch.clips {
    gap = clip.first.place(places).distance_to(clip.second.place(places))
    expect gap < clip.gap + 4.0
    if clip.is_touch { expect gap > clip.gap - 4.0 }
  }

  for i, joint in tent.sketch.joints {
    expect places[i].y < 522.0
    if joint.is_pegged() { expect places[i].distance_to(joint.drawn) < 1.0 }

    // The cords pull on the poles that are simulated, which have to be where they're shown.
    expect places[i].distance_to(simulated[i]) < 2.0
  }
}

// A pole that no peg, clip or cord holds lies flat, unless it leans on a tree or is too long to lie
// between the two.
fn expect_loose_poles_down(tent: Tent) {
  joints = tent.sketch.joints
  var held = tent.sketch.pegs()
  for clip in tent.sketch.clips { held.extend([clip.first.joint, clip.second.joint]) }
  for cord in tent.cords.tied.filter(cord => tent.stretch_of(cord) > -1.0) {
    held.push(cord.joint)
    if cord.anchor is :joint(far) { held.push(far) }
  }

  for pole, places in tent.sketch.split_by_pole(tent.poles.places) {
    if held.any(joint => joints[joint].pole == pole) { continue }
    raised = places.filter(place => place.y < 515.0)
    leans = raised.any(place => place.x < 23.0 or place.x > 937.0 or place.y < 35.0)
    expect raised.is_empty() or leans or link_lengths(places).sum() > 938.0 - 22.0
  }
}

// The flaps are drawn 108 wide on a door that's 104 high.
pub fn expect_clear_doorway(tent: Tent) {
  door = door_in(panels_of(tent.sketch), tent.sketch.places()) else return
  for cord in tent.cords.tied {
    if cord.anchor is :stake(place) {
      expect place.distance_to(door.sill) > door.height * 54.0 / 104.0
    }
  }
}

// No real tent is ever taken for an impossible one.
pub fn expect_to_read_back(kept: Tent) {
  if not kept.is_played_with { return }
  read = opened(tent_code_of(kept))
  expect read.flaw is none and read.tent.sketch == kept.sketch and worst_gap(read.tent, kept) < 0.1
  expect read.tent.stance().phase == kept.stance().phase and read.tent.has_fabric == kept.has_fabric
  expect read.tent.cords.in_bag == kept.cords.in_bag
  for i, cord in read.tent.cords.tied {
    expect Cord { ..kept.cords.tied[i], length: cord.length } == cord
    expect cord.length.is_near(kept.cords.tied[i].length, 0.001)
  }
}

// This goes by the pole that each joint says it's part of, and does no sums on their numbers.
pub fn rub_out_and_compare(edit tent: Tent, pole: Int) {
  before = copy tent
  tent.rub_out(pole)
  var shown = before.sketch.split_by_pole(before.poles.places)
  _ = shown.remove(pole)
  expect tent.sketch.split_by_pole(tent.poles.places) == shown

  joints = before.sketch.joints
  kept = before.cords.tied.filter(cord => {
    joints[cord.joint].pole != pole and match cord.anchor {
      :joint(far) => joints[far].pole != pole
      :stake(place) => not (tent.door is some(door) and door.is_blocked_by(place))
      :tree(_) => true
    }
  })

  expect tent.cords.tied.map(cord => seen(cord, tent)) == kept.map(cord => seen(cord, before))
  expect_clear_doorway(tent)
  expect_to_read_back(tent)
}

// A cord as it's seen, whatever numbers its joints have.
fn seen(cord: Cord, tent: Tent) -> (Int, List<Vector>, F64, F64) {
  (shown, drawn) = (tent.poles.places, tent.sketch.places())
  ends = [shown[cord.joint], cord.anchor.place(shown), drawn[cord.joint], cord.anchor.place(drawn)]
  (cord.id, ends, cord.length, cord.final_length)
}

pub fn opened(code: Str) -> Opened { tent_from(code) else panic("the drawing is damaged") }
