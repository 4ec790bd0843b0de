// Turns presses and drags on the picture into things that happen to the tent.
import widgets/toasts
import ./camp
import ./campsite
import ./vector { Vector }

// A press that stays within this many screen pixels is a click.
const click_slop = 7.0

data Gesture { pointer: Int, track: List<Vector>, is_drag: Bool = false }

var gesture: Gesture? = none

// The line that's being drawn, if there is one.
pub live stroke: List<Vector>? = if @gesture is some(held) and held.is_drag {
  some(held.track)
} else {
  none
}

pub fn press(event: PointerEvent) {
  if event.button != 0 or @gesture is not none { return }
  @gesture = Gesture { pointer: event.id, track: [place_of(event)] }
}

pub fn move(event: PointerEvent) {
  place = place_of(event)
  if edit @gesture is some(held) and held.pointer == event.id {
    if place.distance_to(held.track[0]) > click_slop * scale_of(event) { held.is_drag = true }
    held.track.push(place)
  }
}

pub fn release(event: PointerEvent) {
  if @gesture?.pointer != event.id { return }
  finished = @gesture.take() else return
  if finished.is_drag {
    camp.draw(finished.track) catch refusal { toasts.show(refusal.message) }
  }
}

pub fn cancel() { @gesture = none }

// A button that's let go in another window is never reported.
task cancel_on_leaving {
  loop {
    await Window.wait_for(["blur"])
    cancel()
  }
}

// The size of a screen pixel, in the picture's centimeters.
fn scale_of(event: PointerEvent) -> F64 { campsite.width / max(event.width, 1.0) }

fn place_of(event: PointerEvent) -> Vector { Vector(event.x, event.y) * scale_of(event) }
