// The drawing as a graph, whose edges meet only at its corners.
import ./clips { Spot }
import ./joints { links_of }
import ./segment { Segment }
import ./sketch { Sketch }
import ./vector { Vector }

// Two places that are this close differ only by rounding.
const same_place = 1e-6

// A straight piece that fabric can be sewn to: a link, a clip, or the ground between two pegs.
type Seam { from: Spot, to: Spot }

fn Seam.segment(self, places: [Vector]) -> Segment {
  Segment { from: @from.place(places), to: @to.place(places) }
}

// A corner is fixed to its seam, so it goes wherever the poles do.
pub type Corner { seam: Seam, share: F64 }

pub fn Corner.place(self, places: [Vector]) -> Vector { @seam.segment(places).at(@share) }

// `neighbors` are positions in the list of nodes, in clockwise order.
pub data Node { corner: Corner, drawn: Vector, neighbors: List<Int> = [] }

pub fn mesh_of(sketch: Sketch) -> List<Node> {
  drawn = sketch.places()
  seams = seams_of(sketch)
  segments = seams.map(seam => seam.segment(drawn))
  var nodes = List<Node>()
  for i, seam in seams {
    var previous: Int? = none
    for share in cuts(segments[i], segments) {
      node = find_or_add(edit nodes, Corner { seam, share }, segments[i].at(share))
      if previous is some(other) { connect(edit nodes, other, node) }
      previous = node
    }
  }

  places = nodes.map(node => node.drawn)
  for i in 0..nodes.size {
    nodes[i].neighbors.sort_by(other => (places[other] - places[i]).angle())
  }

  nodes
}

fn seams_of(sketch: Sketch) -> List<Seam> {
  var seams = links_of(sketch.joints).map(link => seam_between(link.joint, link.joint + 1))
  for clip in sketch.clips {
    if clip.gap > same_place { seams.push(Seam { from: clip.first, to: clip.second }) }
  }

  pegs = sketch.pegs().sorted_by(joint => sketch.joints[joint].drawn.x)
  for i in 1..pegs.size { seams.push(seam_between(pegs[i - 1], pegs[i])) }
  seams
}

fn seam_between(from: Int, to: Int) -> Seam {
  Seam { from: Spot { joint: from }, to: Spot { joint: to } }
}

// The shares of `segment` at which it needs a corner, in order.
fn cuts(segment: Segment, others: [Segment]) -> List<F64> {
  var shares: List<F64> = [0.0, 1.0]
  for other in others {
    if segment.crossing(other) is some((share, _)) { shares.push(share) }

    // Segments that overlap don't cross, but each has to be cut at the other's ends.
    for end in [other.from, other.to] {
      if segment.distance_to(end) < same_place { shares.push(segment.share_nearest(end)) }
    }
  }

  shares.sorted()
}

fn find_or_add(edit nodes: List<Node>, corner: Corner, drawn: Vector) -> Int {
  if nodes.find_where(node => node.drawn.distance_to(drawn) < same_place) is some(found) {
    return found
  }

  nodes.push(Node { corner, drawn })
  nodes.size - 1
}

fn connect(edit nodes: List<Node>, a: Int, b: Int) {
  if a == b or nodes[a].neighbors.has(b) { return }
  nodes[a].neighbors.push(b)
  nodes[b].neighbors.push(a)
}
