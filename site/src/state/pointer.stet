// What a mouse, a pen or a finger does in the picture.
import browser
import ../picture/marks { Point, sheet_width }
import ./aim
import ./hand { Grip, Held }
import ./jobs
import ./keyboard
import ./planner
import ./playback
import ./presses
import ./saw
import ./viewfinder

pub fn press(event: PointerEvent) {
  keyboard.put_crosshair_away()
  if event.button != 0 or hand.gesture is :dragging(_, _, _) { return }

  if jobs.current == :prune {
    playback.pause()
    if not is_pinch(event) { take_hold(:saw, event) }
  } else {
    hand.turn_to(:hovering(point_of(event)))
    if aim.handle is some(handle) { take_hold(:handle(handle, planner.garden), event) }
  }
}

fn take_hold(held: Held, event: PointerEvent) {
  presses.land(event)
  start = point_of(event)
  hand.turn_to(:dragging(start, Grip { held, start, camera: viewfinder.camera }, event.id))
}

// This hears a press anywhere on the page, since a pinch's second finger may be off the picture.
pub fn drop_saw_for_pinch(event: PointerEvent) {
  if jobs.current == :prune and is_pinch(event) { hand.drop() }
}

// Whether a finger landed before all the others on the page had lifted.
fn is_pinch(event: PointerEvent) -> Bool {
  event.touch and browser.event_of(event.handle)?.as<browser.PointerEvent>()?.is_primary == false
}

pub fn move(event: PointerEvent) {
  match hand.gesture {
    :dragging(_, grip, id) => if id == event.id { drag(grip, event) }
    :steering(_, some(_)) => {}
    // A finger that has lost the saw turns nothing red.
    else => if not (jobs.current == :prune and event.touch) {
      hand.turn_to(:hovering(point_of(event)))
    }
  }
}

fn drag(grip: Grip, event: PointerEvent) {
  to = point_of(event)
  hand.turn_to(:dragging(to, grip, event.id))
  if grip.held is :handle(handle, garden) {
    planner.try_out((edit it) => handle.drag(edit it, garden, grip.start, to, grip.camera))
  }
}

pub fn release(event: PointerEvent) {
  :dragging(_, grip, id) = hand.gesture else return
  if id != event.id { return }

  if grip.held is :saw { lift_saw(grip, event) } else { planner.settle() }
  hand.drop()
}

fn lift_saw(grip: Grip, event: PointerEvent) {
  slip = grip.start.distance_to(point_of(event)) * event.width / sheet_width
  if not presses.lift_is_repeat(event, slip) { saw.ask(:aimed(aim.cut)) }
}

// A finger leaves as soon as it lifts, and the limb that it tapped should stay picked out.
pub fn leave(event: PointerEvent) {
  if hand.gesture is :hovering(_) and not event.touch { hand.turn_to(:away) }
}

fn point_of(event: PointerEvent) -> Point {
  scale = sheet_width / max(event.width, 1.0)
  Point(event.x * scale, event.y * scale)
}
