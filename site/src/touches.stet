// Finds where poles touch without crossing, so that they can be clipped there too.
import ./bounds { Bounds }
import ./clips { Clip, Spot, reach }
import ./joints { Joint, Link, links_of }

// Poles that are exactly as far apart as the reach can be measured as this much nearer.
const rounding = 1e-9

// Two links, by their positions in the list of links. The first was drawn first.
type Pair = (Int, Int)

// An unbroken stretch in which two poles, or two parts of one, are within reach of each other. A
// finger on each could slide from any of its pairs to any other, and stay that near all the way.
// Its contacts are the clips that could join a joint on one side to a link on the other.
data Stretch { pairs: List<Pair> = [], contacts: List<Clip> = [] }

// A clip for each stretch in which `pole` touches itself or an earlier pole, and nothing holds it.
pub fn touches_of(pole: Int, joints: [Joint], clips: [Clip]) -> List<Clip> {
  links = links_of(joints)
  clipped = Set.of(clips.map(clip => pair_under(clip, links)))
  var touches = List<Clip>(), seen = Set<Pair>()
  for start in nearby_pairs(pole, links) {
    stretch = stretch_from(start, links, edit seen)

    // Links that don't cross are nearest at an end of one, so no place is nearer than this.
    nearest = stretch.contacts.min_by(contact => contact.gap) else continue
    is_held = stretch.pairs.any(pair => clipped.has(pair) or is_corner(pair, links))
    if not is_held and not stretch.is_pegged(joints) { touches.push(nearest) }
  }

  touches
}

fn pair_under(clip: Clip, links: [Link]) -> Pair {
  ends = [clip.first, clip.second].map(spot => {
    links.partition_point(link => link.joint <= spot.joint) - 1
  })

  (min(ends[0], ends[1]), max(ends[0], ends[1]))
}

// Most pairs are far apart, which their boxes show quickly.
fn nearby_pairs(pole: Int, links: [Link]) -> List<Pair> {
  boxes = links.map(link => Bounds.around([link.segment.from, link.segment.to]))
  var pairs = List<Pair>()
  for second, link in links {
    if link.pole != pole { continue }
    reached = boxes[second].grown_by(reach)
    for first in 0..second {
      if reached.touches(boxes[first]) { pairs.push((first, second)) }
    }
  }

  pairs
}

// A stretch runs on past a joint if that's within reach of the other link. It's empty if `start` is
// part of one that has been seen.
fn stretch_from(start: Pair, links: [Link], edit seen: Set<Pair>) -> Stretch {
  var stretch = Stretch {}, waiting: List<Pair> = [start]
  while waiting.pop() is some((first, second)) {
    if first == second or seen.has((first, second)) { continue }
    seen.add((first, second))
    stretch.pairs.push((first, second))
    for step in [-1, 1] {
      if contact(links[first], step, links[second]) is some(clip) {
        stretch.contacts.push(clip)
        if runs_on(links, first, step) { waiting.push((first + step, second)) }
      }

      if contact(links[second], step, links[first]) is some(clip) {
        stretch.contacts.push(Clip { ..clip, first: clip.second, second: clip.first })
        if runs_on(links, second, step) { waiting.push((first, second + step)) }
      }
    }
  }

  stretch
}

// From the start of `link`, or its end if `step` is forward, to the nearest place on `other`.
fn contact(link: Link, step: Int, other: Link) -> Clip? {
  place = if step > 0 { link.segment.to } else { link.segment.from }
  gap = other.segment.distance_to(place)
  if gap > reach - rounding { return none }
  first = Spot { joint: if step > 0 { link.joint + 1 } else { link.joint } }
  second = Spot { joint: other.joint, share: other.segment.share_nearest(place) }
  Clip { first, second, gap, is_touch: true }
}

fn runs_on(links: [Link], at: Int, step: Int) -> Bool {
  links.get(at + step)?.pole == links[at].pole
}

// The two sides of a corner stay within reach all the way to the joint where they meet.
fn is_corner(pair: Pair, links: [Link]) -> Bool { links[pair.0].joint + 1 == links[pair.1].joint }

fn Stretch.is_pegged(self, joints: [Joint]) -> Bool {
  @contacts.any(contact => is_peg(contact.first, joints))
    and @contacts.any(contact => is_peg(contact.second, joints))
}

fn is_peg(spot: Spot, joints: [Joint]) -> Bool {
  spot.share == 0.0 and joints[spot.joint].is_pegged()
}
