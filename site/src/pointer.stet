// Turns presses and drags on the picture into things that happen to the tent.
import widgets/toasts
import ./camp
import ./campsite
import ./course { cord_near, cords_across, courses_of }
import ./segment { Segment }
import ./vector { Vector }

// These are in screen pixels. A press that stays within the slop is a click.
const click_slop = 7.0
const mouse_reach = 10.0
const finger_reach = 20.0

pub type Tool = pencil | eraser | scissors | hand

// `pole` is the one that the eraser was pressed on.
data Gesture { pointer: Int, track: List<Vector>, pole: Int?, is_drag: Bool = false }

data Hover { place: Vector, reach: F64 }

pub var tool = Tool.pencil
var gesture: Gesture? = none
var hover: Hover? = none

// The pointers that are fingers on the picture. Two of them are a pinch, which is the browser's.
var fingers = Set<Int>()

pub live is_held_by_pen_or_mouse = @gesture is some(held) and not @fingers.has(held.pointer)

// The cord that a click would snip.
pub var target: Int? = none

// Only a cord that's on the tent is ever aimed at.
tested claim if @target is some(id) { camp.tent.cords.tied.any(cord => cord.id == id) }

// The pole that a click would rub out. It keeps up with poles that swing past a still pointer.
pub live target_pole: Int? = if @gesture is some(held) {
  if held.is_drag { none } else { held.pole }
} else if @hover is some(over) {
  pole_to_rub_out(over.place, over.reach)
} else {
  none
}

// The line that's being drawn, if there is one.
pub live stroke: List<Vector>? = if @tool == :pencil and @gesture is some(held) and held.is_drag {
  some(held.track)
} else {
  none
}

pub fn choose(chosen: Tool) { @tool = chosen }

// A press keeps its own target, even though it takes the focus from another cord's button.
pub fn aim_at(cord: Int?) {
  if @gesture is none { @target = cord }
}

pub fn press(event: PointerEvent) {
  if event.touch { @fingers.add(event.id) }
  if event.touch and @fingers.size > 1 {
    if not @is_held_by_pen_or_mouse { cancel() }
    return
  }

  if event.button != 0 or (@gesture is some(held) and held.pointer != event.id) { return }
  pole = pole_to_rub_out(place_of(event), reach_of(event))
  @gesture = Gesture { pointer: event.id, track: [place_of(event)], pole }
  camp.begin_sweep()
  if joint_to_grab(event) is some(joint) { camp.grab(joint, place_of(event)) }
  @target = cord_under(event)
}

pub fn move(event: PointerEvent) {
  @hover = if event.touch { none } else { Hover { place: place_of(event), reach: reach_of(event) } }
  if @gesture is none and not event.touch { @target = cord_under(event) }
  if @gesture?.pointer == event.id { follow(event) }
}

pub fn leave() {
  @hover = none
  aim_at(none)
}

fn follow(event: PointerEvent) {
  var held = @gesture.take() else return
  moved = Segment { from: held.track[held.track.size - 1], to: place_of(event) }
  held.track.push(moved.to)
  if moved.to.distance_to(held.track[0]) > click_slop * scale_of(event) {
    held.is_drag = true
    @target = none
  }

  if @tool == :scissors {
    for id in cords_across(moved, courses_of(camp.tent)) { camp.sweep_through(id) }
  }

  camp.tug_toward(moved.to)
  @gesture = held
}

pub fn release(event: PointerEvent) {
  _ = @fingers.swap_remove(event.id)
  if @gesture?.pointer != event.id { return }
  if @stroke is some(stroke) {
    camp.draw(stroke) catch refusal { toasts.show(refusal.message) }
  } else if @target_pole is some(pole) {
    camp.rub_out(pole)
    if camp.sketch.lines.is_empty() { @tool = :pencil }
  } else if @target is some(cord) {
    camp.sweep_through(cord)
  }

  cancel()
}

// A tablet cancels a palm's touch while the pen is still drawing.
pub fn interrupt(event: PointerEvent) {
  _ = @fingers.swap_remove(event.id)
  if @gesture?.pointer == event.id { cancel() }
}

pub fn cancel() {
  camp.let_go()
  @gesture = none
  @target = none
}

// A cord's button hears no blur when it's removed, and the next tent will use the same ids.
task forget_lost_target {
  run while @target is some(id) and not camp.tent.cords.tied.any(cord => cord.id == id)

  @target = none
}

// A drag would go on with the wrong tent, however its poles came to change.
task cancel_on_new_poles {
  restart on camp.sketch.lines

  cancel()
}

// A button that's let go in another window is never reported.
task cancel_on_leaving {
  loop {
    await Window.wait_for(["blur"])
    @fingers.clear()
    cancel()
  }
}

// The hand reaches further than the scissors, since a swinging pole is hard to catch.
fn joint_to_grab(event: PointerEvent) -> Int? {
  if @tool != :hand { return none }
  camp.tent.poles.joint_near(place_of(event), 3.0 * reach_of(event))
}

fn pole_to_rub_out(place: Vector, reach: F64) -> Int? {
  if @tool == :eraser { camp.tent.poles.pole_near(place, reach) } else { none }
}

fn cord_under(event: PointerEvent) -> Int? {
  if @tool == :eraser or joint_to_grab(event) is not none { return none }
  cord_near(place_of(event), reach_of(event), courses_of(camp.tent))
}

fn reach_of(event: PointerEvent) -> F64 {
  scale_of(event) * (if event.touch { finger_reach } else { mouse_reach })
}

// The size of a screen pixel, in the picture's centimeters.
fn scale_of(event: PointerEvent) -> F64 { campsite.width / max(event.width, 1.0) }

fn place_of(event: PointerEvent) -> Vector { Vector(event.x, event.y) * scale_of(event) }
