// Tells the camper how the tent is doing.
import ./camp
import ./campsite { height_of }
import ./tent { Tent, close_enough }

pub view Status() {
  <p class="news" role="status">{news_of(camp.tent)}</p>
}

fn news_of(tent: Tent) -> Text {
  if tent.poles.joints.is_empty() {
    return "Draw a line from the ground, up and over, and back down."
  }

  match tent.stage {
    :rigging => "The poles are springing out. Each cord goes where the shape strays most."
    :snipped if tent.is_at_rest() =>
      "The poles have agreed on this shape. Rig again to get yours back."
    :snipped => "The poles are arguing…"
    :pitched if tent.cords.in_bag == 0 and tent.poles.worst_stray() > close_enough =>
      "The bag is empty, so this is as close as it gets."
    :pitched if tent.cords.tied.is_empty() =>
      "It stands with no cords at all. Try something curvier."
    :pitched => "Pitched! Click a cord to snip it, or draw another pole."
  }
}

pub view Figures() {
  live height = camp.tent.poles.places.map(height_of).max() else 0.0

  <dl>
    <div><dt>"Height"</dt><dd>"{(max(@height, 0.0) / 100.0).to_fixed(1)} m"</dd></div>
    <div><dt>"Poles"</dt><dd>"{(camp.sketch.pole_length() / 100.0).to_fixed(1)} m"</dd></div>
    <div><dt>"Worst stray"</dt><dd>"{camp.tent.poles.worst_stray().to_fixed(0)} cm"</dd></div>
  </dl>
}
