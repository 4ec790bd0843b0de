// How a tent stands, which is all that it takes to bring it back, apart from its sketch.
import ./cords { Cords }
import ./vector { Vector }

// `pitching` is the first rigging, when there's no fabric yet.
pub type Phase = pitching | rigging | swinging | resting

// The places are those of the simulated poles, since the cords' pull is worked out from them.
pub data Stance { phase: Phase, cords: Cords, places: List<Vector>, is_played_with: Bool }
