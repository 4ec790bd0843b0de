// Moves the tent on in ticks, as fast as real time passes, until it's at rest.
import ./camp
import ./motion { tick }

// A hidden tab gets no frames, and a slow device can't catch up, so a longer gap counts as this.
const longest_frame = 0.05

task simulate {
  run while not camp.tent.is_at_rest()

  var last_frame = await Window.next_frame(), seconds_owed = 0.0
  loop {
    now = await Window.next_frame()
    seconds_owed += min((now - last_frame) / 1000.0, longest_frame)
    last_frame = now
    while seconds_owed >= tick and not camp.tent.is_at_rest() {
      camp.advance()
      seconds_owed -= tick
    }
  }
}
