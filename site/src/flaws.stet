// What's impossible in a tent that comes from a link, or from the browser's storage.
import ./anchors { can_tie, is_in_doorway }
import ./campsite
import ./joints { links_of }
import ./poles { Poles }
import ./stance { Stance }
import ./tent { Tent }
import ./vector { Vector }

pub table Flaw   | reason: Str {
  garbled        | "its cords or its shape are garbled"
  too_many_cords | "it has more than 24 cords"
  thin_air       | "a cord is tied to thin air"
  badly_tied     | "a cord is too short, or is staked in the doorway"
  overstretched  | "a cord is stretched too far"
  off_peg        | "a pole is off its peg"
  out_of_bounds  | "a pole is underground, or beyond the trees"
  wrong_length   | "a pole isn't as long as it was drawn"
  open_clip      | "a pole is out of its clip"
}

// A real tent may be kept in the roughest moment of a swing, so each of these is over twice as many
// centimeters as the worst that has been measured.
const most_link_error = 5.0
const most_pole_error = 10.0
const most_clip_opening = 20.0
const most_stretch = 150.0

// Fails unless a tent of this drawing could stand so. Every cord has to be on joints that it has.
pub fn check_stance(stance: Stance, tent: Tent) fails Flaw {
  require stance.places.size == tent.sketch.joints.size
  claim if succeeds {
    every cord in stance.cords.tied { not is_in_doorway(cord.anchor, tent.door) }
  }

  // No clip is wide open, unless it's a touch's, and is said to be closing in a tent that's moving.
  claim if succeeds {
    every i, clip in tent.sketch.clips {
      not (clip.opening(stance.places) > most_clip_opening)
        or (clip.is_touch and stance.closing_clips.has(i) and stance.phase != :resting)
    }
  }

  check_shape(stance.places, tent)
  for i, clip in tent.sketch.clips {
    if clip.is_touch and stance.closing_clips.has(i) and stance.phase != :resting { continue }
    if clip.opening(stance.places) > most_clip_opening { fail Flaw.open_clip }
  }

  drawn = tent.sketch.places()
  for cord in stance.cords.tied {
    if not can_tie(cord, drawn, tent.door) { fail Flaw.badly_tied }
    if cord.stretch(stance.places) > most_stretch { fail Flaw.overstretched }
  }
}

fn check_shape(places: [Vector], tent: Tent) fails Flaw {
  joints = tent.sketch.joints
  if tent.sketch.pegs().any(peg => places[peg] != joints[peg].drawn) { fail Flaw.off_peg }
  if not places.all(campsite.is_in_clearing) { fail Flaw.out_of_bounds }

  // Small errors in the links mustn't add up, since the pole that's shown has none.
  var shown = Poles(joints)
  shown.bend_toward(places)
  for link in links_of(joints) {
    (from, to) = (places[link.joint], places[link.joint + 1])
    link_error = from.distance_to(to) - link.segment.from.distance_to(link.segment.to)
    pole_error = shown.places[link.joint + 1].distance_to(to)
    if link_error.abs() > most_link_error or pole_error > most_pole_error { fail Flaw.wrong_length }
  }
}
