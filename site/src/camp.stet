// The page's state: the sketch, and the tent that's pitched from it.
import ./fabric { panels_of }
import ./motion { tick }
import ./samples { Sample }
import ./sketch { Sketch }
import ./tent { Tent }

// A hidden tab gets no frames, and a slow device can't catch up, so a longer gap counts as this.
const longest_frame = 0.05

pub var sketch = Sample.whale.sketch()
pub var tent = Tent(@sketch)

pub live panels = panels_of(@sketch)

pub fn pitch(take new_sketch: Sketch) {
  @sketch = new_sketch
  @tent = Tent(@sketch)
}

task simulate {
  run while not @tent.is_at_rest()

  var last_frame = await Window.next_frame(), seconds_owed = 0.0
  loop {
    now = await Window.next_frame()
    seconds_owed += min((now - last_frame) / 1000.0, longest_frame)
    last_frame = now
    while seconds_owed >= tick {
      @tent.advance()
      seconds_owed -= tick
    }
  }
}
