// The snips that can still be heard and seen.
import ./cord { Cord }
import ./sound
import ./tent { Tent }
import ./twang { Twang }

pub var twangs: List<Twang> = []
var snips = 0

// For a cord that has just been cut from this tent.
pub fn start(cord: Cord, tent: Tent) {
  (from, to) = (tent.poles.places[cord.joint], cord.anchor.place(tent.poles.places))
  @snips += 1
  ring(Twang { id: @snips, from, to, stretch: tent.stretch_of(cord) })
}

action ring(twang: Twang) {
  overlap if running

  @twangs.push(twang)
  sound.play(twang)
  await sleep(2s)
  @twangs.retain(other => other.id != twang.id)
}
