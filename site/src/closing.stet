// Draws shut a touch's clip that starts out open.
//
// A touch that had no clip may get one when a pole is rubbed out, though its sides have swung far
// apart. Snapping that shut would wreck the tent, so it starts as wide as it is, and closes slowly.
import ./clips { Clip }
import ./vector { Vector }

// A touch's clip that starts over this many centimeters out is drawn shut, at this many a second.
const snug_fit = 1.0
const closing_speed = 200.0

// A clip as the physics holds it. `leeway` is how much wider than it was drawn it's still allowed
// to be, while `Clip.opening` is how much wider it really is.
pub data Fastening { clip: Clip, leeway: F64 = 0.0 }

// A clip that doesn't jolt poles which start at `places`. If it's pressed narrower than it was
// drawn, its leeway is negative, and it's let out just as slowly.
pub fn Fastening.eased(clip: Clip, places: [Vector]) -> Fastening {
  opening = clip.opening(places)
  Fastening { clip, leeway: if clip.is_touch and opening.abs() > snug_fit { opening } else { 0.0 } }
}

pub fn Fastening.tighten(edit self, seconds: F64) {
  @leeway -= @leeway.clamp(-closing_speed * seconds, closing_speed * seconds)
}

// How far apart it holds its two sides for now.
pub fn Fastening.gap(self) -> F64 { @clip.gap + @leeway }

// The numbers of the clips that are still being drawn shut.
pub fn closing_among(fastenings: [Fastening]) -> List<Int> {
  List.filled_by(fastenings.size, i => i).filter(i => fastenings[i].leeway > 0.0)
}
