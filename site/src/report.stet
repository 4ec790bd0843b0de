// Tells the camper how the tent is doing.
import ./camp
import ./campsite { height_of }
import ./pointer
import ./tent { Tent }

pub view Status() {
  <p class="news" role="status">
    {news_of(camp.tent, not camp.panels.is_empty(), is_rubbing_out: pointer.tool == :eraser)}
  </p>
}

fn news_of(tent: Tent, encloses_space: Bool, is_rubbing_out: Bool = false) -> Text {
  if tent.poles.joints.is_empty() {
    "Draw a line from the ground, up and over, and back down."
  } else if tent.is_rigging {
    "The poles are springing out. Each cord goes where the shape strays most."
  } else if not tent.is_at_rest() {
    "The poles are arguing…"
  } else if not tent.is_in_shape() and tent.cords.in_bag == 0 {
    "The bag is empty, so the poles get the last word."
  } else if not tent.is_in_shape() {
    "The poles have agreed on a shape of their own. Rig again to argue back."
  } else if not encloses_space {
    "It stands. Close off a space with another pole, and it'll get fabric."
  } else if tent.cords.tied.is_empty() {
    "Pitched, with no cords at all. Try something curvier."
  } else if is_rubbing_out {
    "Pitched! Click a pole to rub it out."
  } else {
    "Pitched! Click a cord to snip it, or draw another pole."
  }
}

pub view Figures() {
  live height = camp.tent.poles.places.map(height_of).max() else 0.0

  <dl>
    <div><dt>"Height"</dt><dd>"{(max(@height, 0.0) / 100.0).to_fixed(1)} m"</dd></div>
    <div><dt>"Poles"</dt><dd>"{(camp.sketch.pole_length() / 100.0).to_fixed(1)} m"</dd></div>
    <div><dt>"Worst stray"</dt><dd>"{camp.tent.poles.worst_stray().to_fixed(0)} cm"</dd></div>
  </dl>
}
