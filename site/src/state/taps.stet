// Tells the rest of a double click or tap from a press of its own. A browser counts a mouse's
// clicks, but may not count taps.
import ../picture/marks { Point }

// A double tap's halves are within this many milliseconds, and this many of the screen's pixels.
const longest_gap = 500.0
pub const most_slip = 24.0

data Tap { pixel: Point, time: F64 }

var latest: Tap? = none

fn tap_of(event: PointerEvent) -> Tap? {
  if not (event.touch or event.pen) { return none }
  Tap { pixel: Point(event.client_x, event.client_y), time: event.time_stamp }
}

// Call this as a click or a tap ends.
pub fn record(event: PointerEvent) { @latest = tap_of(event) }

pub fn is_repeat(event: PointerEvent) -> Bool {
  if event.click_count > 1 { return true }

  (some(earlier), some(tap)) = (@latest, tap_of(event)) else return false
  tap.time - earlier.time < longest_gap and tap.pixel.distance_to(earlier.pixel) < most_slip
}
