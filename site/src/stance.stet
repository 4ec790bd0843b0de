// How a tent stands, which is all that it takes to bring it back, apart from its sketch.
import ./cords { Cords }
import ./vector { Vector }

// `pitching` is the first rigging, when there's no fabric yet.
pub type Phase = pitching | rigging | swinging | resting

pub data Stance {
  phase: Phase,
  cords: Cords,
  // These are the simulated poles', since the cords' pull is worked out from them.
  places: List<Vector>,
  // The numbers of the clips that are still being drawn shut. They tell a clip that's rightly open
  // from one in a damaged link, which the places alone can't.
  closing_clips: List<Int>,
  is_played_with: Bool,
}
