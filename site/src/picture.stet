// The campsite, with everything in it.
import ./camp
import ./camper { Camper }
import ./campsite { confine, height, width }
import ./course { courses_of }
import ./fabric_view { Fabric }
import ./frame_view { Bolt, CordLine, Frame, Outline }
import ./motion { Hand }
import ./paths { pairs }
import ./pointer
import ./ringing
import ./scenery { Scenery }
import ./twang_view { Burst }
import ./vector { Vector }

pub view Picture() {
  <svg
    id="campsite"
    viewBox="0 0 {width} {height}"
    role="group"
    aria-label="The campsite"
    class={if pointer.target is not none { "aiming" } else { pointer.tool.name }}
    class.held={pointer.is_held_by_pen_or_mouse}
    on.pointerdown={pointer.press(event)}
    on.pointermove={pointer.move(event)}
    on.pointerup={pointer.release(event)}
    on.pointerleave={pointer.leave()}
    on.pointercancel={pointer.interrupt(event)}
  >
    <Scenery/>
    <Camper/>
    if pointer.stroke is some(stroke) {
      <Draft stroke={stroke}/>
    } else if camp.sketch.lines.is_empty() {
      <Invitation/>
    } else {
      <StandingTent/>
    }
    if camp.tent.hand is some(hand) { <Tug hand={hand}/> }
    if camp.tent.is_in_gust() { <Wind/> }
    for twang in ringing.twangs { <Burst twang={twang}/> }
  </svg>
}

view Invitation() {
  <g class="invitation" aria-hidden="true">
    <path d="M320 520C200 330 380 330 400 250S620 170 620 300 700 420 640 520"/>
    <text x="490" y="170">"Draw an improbable tent"</text>
  </g>
}

// Crossings are found in the drawing, so the poles go back there while a line is being added.
view Draft(stroke: [Vector]) {
  <g class="frame draft"><Frame sketch={camp.sketch} places={camp.drawn}/></g>
  <polyline class="wet-ink" points={pairs(stroke.map(confine))}/>
}

view StandingTent() {
  live places = camp.tent.poles.places
  live courses = courses_of(camp.tent)

  if camp.tent.has_fabric {
    <Fabric panels={camp.panels} dye={camp.sketch.dye} door={camp.tent.door} places={@places}/>
  }
  <Outline sketch={camp.sketch}/>
  <g class="frame">
    <Frame sketch={camp.sketch} places={@places} aimed_at={pointer.target_pole}/>
  </g>
  for course in @courses key course.cord.id {
    <CordLine
      course={course}
      stretch={camp.tent.stretch_of(course.cord)}
      is_new={course.cord.id >= camp.tent.first_new_id}
      is_aimed_at={pointer.target == course.cord.id}
    />
  }
  if @courses.first_where(course => camp.tightest == course.cord.id) is some(course) {
    <Bolt course={course}/>
  }
}

view Tug(hand: Hand) {
  held = camp.tent.poles.places.get(hand.joint) else return

  <polyline class="tug" points={pairs([held, hand.place])}/>
  <circle class="grip" cx={held.x} cy={held.y} r="9"/>
}

view Wind() {
  for i in 0..7 {
    <path
      class="wind"
      style.animation-delay="{i * 370 % 900}ms"
      d="M-220 {110 + i * 58}q60 12 150 0c40-6 30-44 6-34"
    />
  }
}
