// Cuts a panel of fabric for each space that the poles and the ground enclose.
import ./bounds { Bounds }
import ./campsite { height_of }
import ./dye { Dye }
import ./mesh { Corner, Node, mesh_of }
import ./sketch { Sketch }
import ./vector { Vector }

// A space of fewer square centimeters than this is hidden by the poles round it.
const smallest_area = 100.0

// The corners go clockwise from the one that was drawn highest. The area is as it was drawn.
// `shade` is how many dyes on from the sketch's own it is.
pub data Panel { corners: List<Corner>, area: F64, shade: Int = 0 }

pub fn Panel.outline(self, places: [Vector]) -> List<Vector> {
  @corners.map(corner => corner.place(places))
}

// The largest comes first, so that a panel inside another is drawn over it, like a window.
pub fn panels_of(sketch: Sketch) -> List<Panel> {
  var nodes = mesh_of(sketch)
  for i in 0..nodes.size { trim_loose_end(edit nodes, i) }

  var panels = List<Panel>(), walked = Set<(Int, Int)>()
  for from, node in nodes {
    for to in node.neighbors {
      if walked.has((from, to)) { continue }
      panel = panel_within(walk_round(nodes, (from, to), edit walked))
      if panel.area >= smallest_area { panels.push(panel) }
    }
  }

  panels.sort_by(panel => -panel.area)
  choose_shades(edit panels, sketch.places())
  panels
}

// Takes the dyes in turn, but skips any that a nearby panel has, as long as there's another.
fn choose_shades(edit panels: List<Panel>, drawn: [Vector]) {
  bounds = panels.map(panel => Bounds.around(panel.outline(drawn)))
  for i in 0..panels.size {
    var shades = List.filled_by(Dye.all.size, step => (i + step) % Dye.all.size)
    for earlier in 0..i {
      if shades.size > 1 and bounds[i].touches(bounds[earlier]) {
        shades.retain(shade => shade != panels[earlier].shade)
      }
    }

    panels[i].shade = shades[0]
  }
}

fn trim_loose_end(edit nodes: List<Node>, start: Int) {
  var tip = start
  while nodes[tip].neighbors.size == 1 {
    next = nodes[tip].neighbors.remove(0)
    nodes[next].neighbors.retain(other => other != tip)
    tip = next
  }
}

// Takes the sharpest right turn at each corner, until it's back at the edge where it began.
fn walk_round(nodes: [Node], start: (Int, Int), edit walked: Set<(Int, Int)>) -> List<Node> {
  var ring = List<Node>(), edge = start
  while not walked.has(edge) {
    walked.add(edge)
    (from, to) = edge
    ring.push(nodes[from])
    exits = nodes[to].neighbors
    way_back = exits.find(from) else panic("an edge goes only one way")
    edge = (to, exits[(way_back - 1).floor_mod(exits.size)])
  }

  ring
}

// A walk round the outside of the drawing goes counterclockwise, so its area is negative.
fn panel_within(ring: [Node]) -> Panel {
  var area = 0.0, top = 0
  for i, node in ring {
    area += node.drawn.cross(ring[(i + 1) % ring.size].drawn) / 2.0
    if node.drawn.y < ring[top].drawn.y { top = i }
  }

  Panel { corners: List.filled_by(ring.size, i => ring[(top + i) % ring.size].corner), area }
}

pub data Door { panel: Int, sill: Vector, height: F64 }

// Whether a stake at `place` would stand in the doorway, or in front of its flaps. Those are about
// as wide as the door is high, and a stake's hook sticks out by 6 cm.
pub fn Door.is_blocked_by(self, place: Vector) -> Bool {
  (place.x - @sill.x).abs() < @height * 0.52 + 6.0
}

// The door goes in the largest panel that has room for one on the ground.
pub fn door_in(panels: [Panel], drawn: [Vector]) -> Door? {
  for i, panel in panels {
    outline = panel.outline(drawn)
    walls = outline.filter(corner => height_of(corner) > 0.5)
    for j in 1..outline.size {
      if walls.has(outline[j - 1]) or walls.has(outline[j]) { continue }
      sill = outline[j - 1].blend(outline[j], 0.5)
      room = walls.map(corner => corner.distance_to(sill)).min() else continue
      if room >= 50.0 {
        return Door { panel: i, sill, height: min(room * 0.95, 125.0) }
      }
    }
  }

  none
}
