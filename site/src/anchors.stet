// Chooses what the far end of a new cord is tied to.
//
// Every cord is cut to the length that it would have in the drawing, so cords never fight each
// other: the drawn shape suits them all. A good anchor is then one that the joint has moved away
// from, since a cord to it will pull the joint back.
import ./campsite { bough, ground, left_tree, right_tree }
import ./cord { Anchor, Cord }
import ./fabric { Door }
import ./poles { Poles }
import ./vector { Vector }

// A cord that's any shorter would be hard to see and to snip.
const shortest_cord = 45.0

pub fn best_anchor(poles: Poles, joint: Int, door: Door?) -> Anchor {
  claim if result is :joint(other) { other != joint and 0 <= other < poles.joints.size }
  claim not is_in_doorway(result, door)

  drawn = poles.drawn_places()
  anchors = fixed_anchors() + List.filled_by(drawn.size, other => Anchor.joint(other))
  choices = anchors.filter(anchor => anchor != :joint(joint) and not is_in_doorway(anchor, door))
  best = choices.max_by(anchor => {
    length = drawn[joint].distance_to(anchor.place(drawn))
    gain = poles.places[joint].distance_to(anchor.place(poles.places)) - length
    if length < shortest_cord { 0.0 } else { gain * appeal(anchor) / (1.0 + length / 400.0) }
  })

  best else panic("there's always the ground")
}

// Whether this is a cord that `best_anchor` might have chosen.
pub fn can_tie(cord: Cord, drawn: [Vector], door: Door?) -> Bool {
  cord.span(drawn) >= shortest_cord and not is_in_doorway(cord.anchor, door)
}

pub fn is_in_doorway(anchor: Anchor, door: Door?) -> Bool {
  anchor is :stake(place) and door is some(found) and found.is_blocked_by(place)
}

// A camper would rather drive a stake than climb a tree.
table appeal(anchor: Anchor) -> F64 {
  :stake(_) => 1.0
  :joint(_) => 0.65
  :tree(_)  => 0.45
}

// Links and saved tents name these by their positions, so any new ones have to go at the end.
pub fn fixed_anchors() -> List<Anchor> {
  var anchors = List<Anchor>()
  for i in 1..36 {
    x = left_tree + (right_tree - left_tree) * F64(i) / 36.0
    anchors.extend([:stake(Vector(x, ground)), :tree(Vector(x, bough))])
  }

  for i in 1..12 {
    y = bough + (ground - bough) * F64(i) / 12.0
    anchors.extend([:tree(Vector(left_tree, y)), :tree(Vector(right_tree, y))])
  }

  anchors
}
