// Draws the tent's hardware: its poles, clips, pegs and cords.
import ./course { Course }
import ./paths { curve_through, pair, pairs }
import ./sketch { Sketch }
import ./vector { Vector }

// The dotted lines that show where the poles were drawn.
pub view Outline(sketch: Sketch) {
  for i, line in sketch.lines key i { <path class="outline" d={curve_through(line)}/> }
}

pub view Frame(sketch: Sketch, places: [Vector]) {
  for i, pole in sketch.split_by_pole(places) key i {
    path = curve_through(pole)
    <path class="pole" d={path}/>
    <path class="ferrules" d={path}/>
  }
  for joint in sketch.pegs() {
    place = sketch.joints[joint].drawn
    <path class="peg" transform="translate({pair(place)})" d="M-7-5H7V2H4L0 24-4 2H-7Z"/>
  }
  for i, clip in sketch.clips key i {
    ends = pairs([clip.first.place(places), clip.second.place(places)])
    <polyline class="clip" points={ends}/>
    <polyline class="clip-face" points={ends}/>
  }
}

pub view CordLine(course: Course, is_aimed_at: Bool) {
  live from = course.points[0]
  live to = course.points[course.points.size - 1]
  live points = pairs(course.points)

  <g class="cord" class.aimed-at={is_aimed_at}>
    if course.cord.anchor is :stake(_) {
      <path class="stake" transform="translate({pair(@to)})" d="M0 16V-5q0-5 6-3"/>
    }
    <polyline class="cord-edge" points={@points}/>
    <polyline class="cord-line" points={@points}/>
    <circle class="ripple" cx={@from.x} cy={@from.y} r="26"/>
    <circle class="knot" cx={@from.x} cy={@from.y} r="3.5"/>
    <circle class="knot" cx={@to.x} cy={@to.y} r="3.5"/>
  </g>
}
