// Draws the fabric, in stripes that fan out from the top of each panel.
import math { tau }
import ./campsite { width }
import ./dye { Dye }
import ./fabric { Door, Panel }
import ./paths { pair, pairs }
import ./vector { Vector }

const stripe_count = 16
const stripes = List.filled_by(stripe_count, stripe).join(" ")

pub view Fabric(panels: [Panel], dye: Dye, door: Door?, places: [Vector]) {
  <radialGradient id="lamplight" cy="0.7" r="0.75">
    <stop stop-color="#fff3b0" stop-opacity="0.9"/>
    <stop offset="0.55" stop-color="#ffb84a" stop-opacity="0.25"/>
    <stop offset="1" stop-color="#301040" stop-opacity="0.35"/>
  </radialGradient>
  for i, panel in panels key i {
    outline = panel.outline(places)
    <g class="panel" style.animation-delay="{min(i, 8) * 110}ms">
      <clipPath id="panel-{i}"><polygon points={pairs(outline)}/></clipPath>
      <polygon class="cloth" fill={dye.plus(panel.shade).color} points={pairs(outline)}/>
      <g clip-path="url(#panel-{i})">
        <path class="stripes" d={stripes} transform={stripe_placement(outline)}/>
        <polygon class="lamplight" points={pairs(outline)}/>
        if door is some(found) and found.panel == i { <Doorway door={found}/> }
        <polygon class="hem" points={pairs(outline)}/>
      </g>
    </g>
  }
}

// The stripes turn with the panel, by keeping to the line from its top to the corner opposite.
fn stripe_placement(outline: [Vector]) -> Text {
  slant = (outline[outline.size / 2] - outline[0]).angle().to_degrees()
  "translate({pair(outline[0])}) rotate({slant.round_to(2)})"
}

fn stripe(number: Int) -> Text {
  edges = [0.0, 0.5].map(side => (F64(number) + side) / F64(stripe_count) * tau)
  "M 0,0 {pairs(edges.map(angle => Vector(angle.cos(), angle.sin()) * width))} Z"
}

view Doorway(door: Door) {
  <g class="door" transform="translate({pair(door.sill)}) scale({door.height / 104.0})">
    <path class="flaps" d="M-44 0Q-54-14-54-34-22-50 0-104 22-50 54-34 54-14 44 0Z"/>
    <path class="inside" d="M-42 0Q-14-44 0-104 14-44 42 0Z"/>
  </g>
}
