// Draws the tent's hardware: its poles, clips, pegs and cords.
import ./course { Course, tautness_of }
import ./paths { curve_through, pair, pairs }
import ./sketch { Sketch }
import ./vector { Vector }

// The dotted lines that show where the poles were drawn.
pub view Outline(sketch: Sketch) {
  for i, line in sketch.lines key i { <path class="outline" d={curve_through(line)}/> }
}

pub view Frame(sketch: Sketch, places: [Vector], aimed_at: Int? = none) {
  for i, pole in sketch.split_by_pole(places) key i {
    path = curve_through(pole)
    <path class="pole" class.aimed-at={aimed_at == i} d={path}/>
    <path class="ferrules" d={path}/>
  }
  for joint in sketch.pegs() {
    place = sketch.joints[joint].drawn
    <path class="peg" transform="translate({pair(place)})" d="M-7-5H7V2H4L0 24-4 2H-7Z"/>
  }
  for i, clip in sketch.clips key i {
    ends = pairs([clip.first.place(places), clip.second.place(places)])
    <polyline class="clip" points={ends}/>
    <polyline class="clip-face" points={ends}/>
  }
}

pub view CordLine(course: Course, stretch: F64, is_new: Bool, is_aimed_at: Bool) {
  live from = course.points[0]
  live to = course.points[course.points.size - 1]
  live points = pairs(course.points)
  live thickness = (1.3 + 6.0 * tautness_of(stretch)).round_to(2)

  <g class="cord" class.slack={stretch <= 0.0} class.aimed-at={is_aimed_at}>
    if course.cord.anchor is :stake(_) {
      <path class="stake" transform="translate({pair(@to)})" d="M0 16V-5q0-5 6-3"/>
    }
    <polyline class="cord-edge" points={@points} stroke-width={@thickness + 1.6}/>
    <polyline class="cord-line" points={@points} stroke-width={@thickness}/>
    if is_new {
      <circle class="ripple" cx={@from.x} cy={@from.y} r="26"/>
    }
    <circle class="knot" cx={@from.x} cy={@from.y} r="3.5"/>
    <circle class="knot" cx={@to.x} cy={@to.y} r="3.5"/>
  </g>
}

// Marks the cord that Snip tightest would cut, halfway along it.
pub view Bolt(course: Course) {
  live last = course.points.size - 1
  live middle = course.points[@last / 2].blend(course.points[(@last + 1) / 2], 0.5)

  <g class="bolt" transform="translate({pair(@middle)})" role="img" aria-label="The tightest cord">
    <circle r="12"/>
    <path d="M2-8-5 1.5H-1L-2 8 5-1.5H1Z"/>
  </g>
}
