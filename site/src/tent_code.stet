// A tent as a text, to save or to put in a link. That's just its sketch's code, until it has been
// played with. Then its phase, its cords and its shape follow, each after a dash. The shape comes
// last, so that a link which is cut short can't pass for one with fewer cords. The phase is
// followed by a dot and a number for each clip that's still being drawn shut, and there's seldom
// any.
import ./anchors { fixed_anchors, is_in_doorway }
import ./code { code_of, in_base_32, sketch_from }
import ./cord { Anchor, Cord }
import ./cords { Cords, supply }
import ./flaws { Flaw, check_stance }
import ./stance { Phase, Stance }
import ./tent { Tent }
import ./vector { Vector }

// A measure is four digits, in these parts of a centimeter. Cords and clips are so stiff that
// coarser ones would change which cord is tightest.
const parts_per_centimeter = 1024.0

// An anchor's number is its joint's, or else this plus its position among the fixed anchors.
const first_fixed_anchor = 512

pub fn tent_code_of(tent: Tent) -> Text {
  if not tent.is_played_with { return code_of(tent.sketch) }
  stance = tent.stance()
  cords = stance.cords.tied.map(cord_code).join(".")
  shape = stance.places.map(place => measure_code(place.x) + measure_code(place.y)).join("")
  closing = stance.closing_clips.map(clip => ".{clip}").join("")
  "{code_of(tent.sketch)}-{stance.phase.name}{closing}-{cords}-{shape}"
}

// A cord is its joint, its anchor, the length that's still to be hauled in, and its id.
fn cord_code(cord: Cord) -> Text {
  anchor = match cord.anchor {
    :joint(joint) => joint
    else => first_fixed_anchor + (fixed_anchors().find(cord.anchor) else panic("a stray anchor"))
  }

  spare = measure_code(cord.length - cord.final_length)
  "{in_base_32(cord.joint, 2)}{in_base_32(anchor, 2)}{spare}{cord.id}"
}

fn measure_code(centimeters: F64) -> Text {
  parts = (centimeters * parts_per_centimeter).round().to_int()
  in_base_32(parts else panic("a measure isn't a number"), 4)
}

// The part of a tent's code that is its sketch's.
pub fn drawing_in(code: Str) -> Str { code.cut('-').0 }

pub fn is_same_drawing(code: Str, other: Str) -> Bool { drawing_in(code) == drawing_in(other) }

// If there's a flaw, the tent has been pitched afresh.
pub data Opened { tent: Tent, flaw: Flaw? = none }

// Returns none if the drawing itself is damaged.
pub fn tent_from(code: Str) -> Opened? {
  // Nothing that follows a sound drawing can get it refused.
  claim (result is none) == (sketch_from(drawing_in(code)) is none)

  // Nothing of an impossible tent is used.
  claim if result is some(Opened { tent, flaw: some(_) }) {
    tent.cords.tied.is_empty()
      and tent.is_rigging
      and identical(tent.poles.places, tent.sketch.places())
  }

  // Whatever the code holds, no stake is in the doorway.
  claim if result is some(Opened { tent, .. }) {
    every cord in tent.cords.tied { not is_in_doorway(cord.anchor, tent.door) }
  }

  (drawing, rest) = code.cut('-')
  var tent = Tent(try sketch_from(drawing))
  stance_code = rest else return Opened { tent }
  var stance = stance_from(stance_code, tent) catch flaw { return Opened { tent, flaw } }
  tent.bring_back(stance)

  // A tent at rest isn't simulated, so one that only claimed to be would hang in the air.
  if stance.phase == :resting and not tent.is_in_balance() {
    stance.phase = :swinging
    tent.bring_back(stance)
  }

  Opened { tent }
}

fn stance_from(code: Str, tent: Tent) -> Stance fails Flaw {
  claim if succeeds {
    every cord in result.cords.tied { not is_in_doorway(cord.anchor, tent.door) }
  }

  [phase_code, cord_codes, shape] = code.split('-').list() else fail Flaw.garbled
  words = phase_code.split('.').list()
  phase = Phase.from_name(words[0]) else fail Flaw.garbled
  closing_clips = words[1..].map(word => clip_from(word, tent))
  drawn = tent.sketch.places()
  if shape.size != 8 * drawn.size { fail Flaw.garbled }
  places =
    shape.bytes.chunks(8).map(place => Vector(measure_from(place[..4]), measure_from(place[4..])))
  cords = cords_from(cord_codes, drawn)
  stance = Stance { phase, cords, places, closing_clips, is_played_with: true }
  check_stance(stance, tent)
  stance
}

fn clip_from(code: Str, tent: Tent) -> Int fails Flaw {
  clip = code.parse_digits(10) else fail Flaw.garbled
  if clip >= tent.sketch.clips.size { fail Flaw.garbled }
  clip
}

fn cords_from(code: Str, drawn: [Vector]) -> Cords fails Flaw {
  if code.is_empty() { return Cords() }
  codes = code.split('.').list()
  if codes.size > supply { fail Flaw.too_many_cords }
  Cords.with_tied(codes.map(cord => cord_from(cord, drawn))) else fail Flaw.garbled
}

fn cord_from(code: [u8], drawn: [Vector]) -> Cord fails Flaw {
  // An id of over nine digits might leave none for the next cord.
  if not (9 <= code.size <= 17) { fail Flaw.garbled }
  id = code[8..].parse_digits(10) else fail Flaw.garbled
  joint = number_from(code[..2])
  anchor = anchor_numbered(number_from(code[2..4]), drawn.size) else fail Flaw.thin_air
  if joint >= drawn.size { fail Flaw.thin_air }
  if anchor == :joint(joint) { fail Flaw.badly_tied }
  final_length = drawn[joint].distance_to(anchor.place(drawn))
  Cord { id, joint, anchor, length: final_length + measure_from(code[4..8]), final_length }
}

fn anchor_numbered(number: Int, joints: Int) -> Anchor? {
  if number < joints { :joint(number) } else { fixed_anchors().get(number - first_fixed_anchor) }
}

fn measure_from(code: [u8]) -> F64 fails Flaw { F64(number_from(code)) / parts_per_centimeter }

fn number_from(code: [u8]) -> Int fails Flaw { code.parse_digits(32) else fail Flaw.garbled }
