// Finds where the poles of a drawing have to be clipped: at their crossings, and at their ends.
import ./joints { Joint, Link, links_of, runs_of }
import ./vector { Vector }

// This keeps the simulation quick enough to watch.
pub const max_clips = 80

// A stroke that comes this near a pole was meant to reach it.
pub const reach = 18.0

// Places on one pole that are within this many links of each other count as the same place.
const same_place = 1.5

// A place on a pole, which is a share of the way from one joint to the next.
pub data Spot { joint: Int, share: F64 = 0.0 }

pub fn Spot.place(self, places: [Vector]) -> Vector {
  if @share == 0.0 { places[@joint] } else { places[@joint].blend(places[@joint + 1], @share) }
}

fn Spot.links_from(self, other: Spot) -> F64 {
  (F64(@joint - other.joint) + @share - other.share).abs()
}

// A clip lets two poles swivel, but keeps them as close as they were drawn. One that's for a
// touch, and not a crossing or an end, also keeps them from coming any closer.
pub data Clip { first: Spot, second: Spot, gap: F64 = 0.0, is_touch: Bool = false }

// How much farther apart its two sides are than they were drawn.
pub fn Clip.opening(self, places: [Vector]) -> F64 {
  @first.place(places).distance_to(@second.place(places)) - @gap
}

fn Clip.joins(self, a: Spot, b: Spot, within: F64) -> Bool {
  max(@first.links_from(a), @second.links_from(b)) <= within
    or max(@first.links_from(b), @second.links_from(a)) <= within
}

// Each new clip is compared with all that have been found, so the search stops at one too many.
pub fn clips_of(joints: [Joint]) -> List<Clip> {
  claim result.size <= max_clips + 1

  links = links_of(joints)
  var clips = crossings(links)
  for end in loose_ends(joints) {
    for clip in near_misses(end, joints[end], links).sorted_by(clip => clip.gap) {
      if clips.size > max_clips { return clips }
      is_held = clips.any(other => {
        poles_of(other, joints) == poles_of(clip, joints)
          and other.joins(clip.first, clip.second, same_place)
      })

      if not is_held { clips.push(clip) }
    }
  }

  clips
}

fn poles_of(clip: Clip, joints: [Joint]) -> List<Int> {
  [joints[clip.first.joint].pole, joints[clip.second.joint].pole].sorted()
}

fn crossings(links: [Link]) -> List<Clip> {
  claim result.size <= max_clips + 1

  var clips = List<Clip>()
  for i, a in links {
    for b in links[i + 1..] {
      if b.joint == a.joint + 1 { continue }
      if clips.size > max_clips { return clips }
      (share_a, share_b) = a.segment.crossing(b.segment) else continue
      first = Spot { joint: a.joint, share: share_a }
      second = Spot { joint: b.joint, share: share_b }

      // A crossing that's exactly at a joint is found on both of that joint's links.
      if not clips.any(clip => clip.joins(first, second, 1e-6)) {
        clips.push(Clip { first, second })
      }
    }
  }

  clips
}

fn loose_ends(joints: [Joint]) -> List<Int> {
  runs_of(joints)
    .flat_map(run => [run.start, run.end - 1])
    .filter(end => not joints[end].is_pegged())
}

fn near_misses(end: Int, joint: Joint, links: [Link]) -> List<Clip> {
  links.filter_map(link => {
    first = Spot { joint: end }
    second = Spot { joint: link.joint, share: link.segment.share_nearest(joint.drawn) }
    gap = link.segment.distance_to(joint.drawn)
    is_own_tip = link.pole == joint.pole and first.links_from(second) < 3.0
    if gap <= reach and not is_own_tip { some(Clip { first, second, gap }) } else { none }
  })
}
