// The drawing: what the camper wants, before the poles have their say.
import ./clips { Clip, clips_of, max_clips }
import ./dye { Dye }
import ./joints { Joint, are_runs_up_to, is_linked, runs_of }
import ./run { Run }
import ./stroke { Line, line_along, link_lengths }
import ./touches { touches_of }
import ./vector { Vector }

// This keeps the simulation quick enough to watch.
pub const max_joints = 300

pub table Refusal | message: Str {
  too_short       | "That's too short for a pole. Draw a longer line, above the ground."
  out_of_pole     | "There isn't enough pole left for that line."
  too_tangled     | "That crosses too often. There aren't enough clips for it."
}

pub type Sketch {
  pub readonly lines: List<Line> = [],
  pub readonly joints: List<Joint> = [],
  pub readonly clips: List<Clip> = [],
  pub dye: Dye = :marigold,  // The color of the largest panel.
}
  claim @joints.size <= max_joints and @clips.size <= max_clips
  // The joints are just the points of the lines, which the page shows dotted.
  claim identical(@joints.map(joint => joint.drawn), @lines.flat_map(line => line))
  // No joint has the number of the next pole, so a new line can't run on from an old one.
  claim every joint in @joints { 0 <= joint.pole < @lines.size }
  // Each line's joints have its number.
  claim every pole in 0..@lines.size {
    every i in joints_before(pole, @lines)..joints_before(pole + 1, @lines) {
      i < @joints.size and @joints[i].pole == pole
    }
  }

spec fn joints_before(pole: Int, lines: [Line]) -> Int { lines[..pole].flat_map(line => line).size }

pub fn Sketch.new() -> Sketch { Sketch {} }

pub fn Sketch.add_stroke(edit self, stroke: [Vector]) fails Refusal {
  @add_line(line_along(stroke) else fail Refusal.too_short)
}

pub fn Sketch.add_line(edit self, line: Line) fails Refusal {
  claim if fails { identical(self, old self) }

  // The line becomes one whole pole, and the others stay as they were drawn.
  spec pole = (old @lines).size
  claim if succeeds {
    identical(@lines, old @lines + [line])
      and identical(@joints, old @joints + line.map(drawn => Joint { pole, drawn }))
  }

  // Only the crossings and the ends can get a line refused, and a touch never takes their clips.
  spec needed = clips_of(old @joints + line.map(drawn => Joint { pole, drawn }))
  claim fails == ((old @joints).size + line.size > max_joints or needed.size > max_clips)
  claim if succeeds {
    needed.size <= @clips.size and identical(@clips[..needed.size], needed)
  }

  if @joints.size + line.size > max_joints { fail Refusal.out_of_pole }
  joints = @joints + line.map(drawn => Joint { pole: @lines.size, drawn })
  clips = clips_of(joints)
  if clips.size > max_clips { fail Refusal.too_tangled }

  // Touches get the clips that are left, oldest first. A new pole doesn't move the old ones.
  var touches = @clips.filter(clip => clip.is_touch) + touches_of(@lines.size, joints, clips)
  touches.truncate(max_clips - clips.size)
  @lines.push(line)
  @joints = joints
  @clips = clips + touches

  // The earlier lines start and end where they did, and the new one follows them.
  prove every earlier in 0..=pole { identical(@lines[..earlier], (old @lines)[..earlier]) }
  prove every earlier in 0..=pole {
    joints_before(earlier, @lines) == joints_before(earlier, old @lines)
  }

  prove joints_before(pole, @lines) == (old @joints).size
  prove joints_before(pole + 1, @lines) == @joints.size
}

// The other lines are drawn again by themselves, since a touch may get a clip that's now spare.
pub fn Sketch.without_line(self, pole: Int) -> Sketch {
  require 0 <= pole < @lines.size

  // Every other line stays exactly as it was drawn, and so does the color.
  claim identical(result.lines, @lines[..pole] + @lines[pole + 1..]) and result.dye == @dye

  var rest = Sketch { dye: @dye }
  for line in @lines[..pole] + @lines[pole + 1..] {
    rest.add_line(line) catch _ { panic("fewer lines need more pole or more clips") }
  }

  rest
}

pub fn Sketch.run_of(self, pole: Int) -> Run {
  require 0 <= pole < @lines.size
  claim result.end <= @joints.size and identical(@places()[result.start..result.end], @lines[pole])

  runs = runs_of(@joints)
  proof run_matches_line(self, runs, pole)
  runs[pole]
}

// Dividing the joints by their poles' numbers gives the same runs as counting along the lines.
proof fn run_matches_line(sketch: Sketch, runs: [Run], pole: Int) {
  require 0 <= pole < sketch.lines.size, are_runs_up_to(sketch.joints.size, runs, sketch.joints)

  spec start = joints_before(pole, sketch.lines)
  spec end = joints_before(pole + 1, sketch.lines)
  claim pole < runs.size and runs[pole].start == start and runs[pole].end == end

  if pole > 0 { run_matches_line(sketch, runs, pole - 1) }
  prove start < end <= sketch.joints.size
  prove if pole + 1 < sketch.lines.size {
    end < joints_before(pole + 2, sketch.lines)
  } else {
    end == sketch.joints.size
  }

  prove not is_linked(sketch.joints, end)
}

pub fn Sketch.places(self) -> List<Vector> { @joints.map(joint => joint.drawn) }

// The numbers of the joints that are pegged.
pub fn Sketch.pegs(self) -> List<Int> {
  List.filled_by(@joints.size, i => i).filter(i => @joints[i].is_pegged())
}

pub fn Sketch.pole_length(self) -> F64 { @lines.sum(line => link_lengths(line).sum()) }

// Divides a list that has a place for each joint into a list for each pole.
pub fn Sketch.split_by_pole(self, places: [Vector]) -> List<List<Vector>> {
  var poles = List.filled(@lines.size, List<Vector>())
  for i, joint in @joints { poles[joint.pole].push(places[i]) }
  poles
}
