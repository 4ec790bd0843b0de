// Finds a loose pole that stands on one tip, and tips it over.
import ./campsite { height_of, room_around }
import ./cord { Cord }
import ./motion { Motion, tick }
import ./run { Run }
import ./vector { Vector }

// A pole on its tip is slow to start falling, and one that's exactly upright never would. So this
// force tips its top, until that's moving at this speed. A kick would keep it rocking forever.
const tipping_force = 30.0
const tipped_speed = 10.0

// A bead or a cord that's within this many centimeters of bearing a load is taken to bear it.
const hairs_breadth = 0.1

pub fn topple(edit motion: Motion, cords: [Cord]) {
  for pole in teetering_poles(motion, cords) { tip_over(edit motion, pole) }
}

// The poles that stand on one tip, and that nothing holds up.
pub fn teetering_poles(motion: Motion, cords: [Cord]) -> List<Run> {
  motion.poles.filter(pole => {
    is_on_one_tip(motion.places[pole.start..pole.end]) and not is_held(motion, pole, cords)
  })
}

// Whether one tip is on the ground, and the rest is clear of the ground and the trees.
fn is_on_one_tip(places: [Vector]) -> Bool {
  places.count(place => room_around(place) < hairs_breadth) == 1
    and [places[0], places[places.size - 1]].any(tip => height_of(tip) < hairs_breadth)
}

// A slack cord doesn't hold a pole, and nor does a clip or a cord that only joins it to itself.
fn is_held(motion: Motion, pole: Run, cords: [Cord]) -> Bool {
  motion.beads[pole.start..pole.end].any(bead => bead.mobility == 0.0)
    or motion.fastenings.any(fastening => {
      pole.has(fastening.clip.first.joint) != pole.has(fastening.clip.second.joint)
    })
    or cords.any(cord => {
      pole.has(cord.joint) != (cord.anchor is :joint(far) and pole.has(far))
        and cord.stretch(motion.places) > -hairs_breadth
    })
}

// Turns a pole about its foot, the way that it leans, or to the right if it's exactly upright.
fn tip_over(edit motion: Motion, pole: Run) {
  if motion.velocities[pole.start..pole.end].any(velocity => velocity.length() > tipped_speed) {
    return
  }

  (first, last) = (motion.places[pole.start], motion.places[pole.end - 1])
  foot = if first.y > last.y { first } else { last }
  var lean = 0.0, reach = 0.0
  for i in pole.start..pole.end {
    lean += (motion.places[i].x - foot.x) / motion.beads[i].mobility
    reach = max(reach, motion.places[i].distance_to(foot))
  }

  spin = (if lean < 0.0 { tipping_force } else { -tipping_force }) * tick / reach
  for i in pole.start..pole.end {
    motion.velocities[i] += (motion.places[i] - foot).turned_left() * spin
  }
}
