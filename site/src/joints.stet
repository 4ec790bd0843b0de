// The joints of all the poles are numbered in one list, a pole at a time. This is where that list
// is divided into poles and links.
import ./campsite
import ./run { Run }
import ./segment { Segment }
import ./vector { Vector }

// `pole` is the number of the pole that the joint is part of.
pub data Joint { pole: Int, drawn: Vector } where drawn.is_in_range()

pub fn Joint.is_pegged(self) -> Bool { @drawn.y == campsite.ground }

// Whether a link joins joint `i` to the one before it.
pub fn is_linked(joints: [Joint], i: Int) -> Bool {
  0 < i < joints.size and joints[i - 1].pole == joints[i].pole
}

// The joints of each pole, in the order of the poles.
pub fn runs_of(joints: [Joint]) -> List<Run> {
  claim are_runs_up_to(joints.size, result, joints)

  var runs = List<Run>(), start = 0
  for end in 1..=joints.size {
    invariant start < end and are_runs_up_to(start, runs, joints)

    if is_linked(joints, end) { continue }
    runs.push(Run { start, end })
    start = end
  }

  runs
}

// Whether the runs follow each other from the first joint to `end`, and each is one whole pole.
pub spec fn are_runs_up_to(end: Int, runs: [Run], joints: [Joint]) -> Bool {
  end == (if runs.is_empty() { 0 } else { runs[runs.size - 1].end }) and every pole, run in runs {
    run.start == (if pole == 0 { 0 } else { runs[pole - 1].end })
      and run.start < run.end <= joints.size
      and not is_linked(joints, run.end)
      and every i in run.start + 1..run.end { is_linked(joints, i) }
  }
}

// A link is numbered by the joint that it starts at, and its segment is where it was drawn.
pub data Link { joint: Int, pole: Int, segment: Segment }

pub fn links_of(joints: [Joint]) -> List<Link> {
  var links = List<Link>()
  for i in 1..joints.size {
    if not is_linked(joints, i) { continue }
    segment = Segment { from: joints[i - 1].drawn, to: joints[i].drawn }
    links.push(Link { joint: i - 1, pole: joints[i].pole, segment })
  }

  links
}
