// What the gardener's hand is doing in the picture. pointer.stet and keyboard.stet move it.
import ../picture/camera { Camera }
import ../picture/handles { Handle }
import ../picture/marks { Point }
import ../tree/plan { Garden }
import ./planner

// A handle comes with the garden as it was when she took hold of it.
pub type Held = saw | handle(handle: Handle, garden: Garden)

// She took hold at `start`, which she saw through `camera`.
pub data Grip { held: Held, start: Point, camera: Camera }

pub type Gesture =
  | away
  | hovering(at: Point)
  | dragging(at: Point, grip: Grip, pointer_id: Int)
  | steering(at: Point, stroke: Grip?)  // The keyboard has a crosshair there.

pub var gesture = Gesture.away

pub live point: Point? = match @gesture {
  :away => none
  :hovering(at) | :dragging(at, _, _) | :steering(at, _) => at
}

pub live grip: Grip? = match @gesture {
  :away | :hovering(_) => none
  :dragging(_, grip, _) => grip
  :steering(_, stroke) => stroke
}

pub fn turn_to(next: Gesture) { @gesture = next }

// Ends a gesture, and forgets whatever it hasn't finished.
pub fn drop() {
  planner.discard_draft()
  @gesture = :away
}
