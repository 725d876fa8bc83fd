// Tells the rest of a double click or tap from a press of its own. A browser counts a mouse's
// clicks, but may not count taps.
import ../picture/marks { Point }

// A double tap's halves are within this many milliseconds, and `leeway` of the screen's pixels.
const longest_gap = 500.0

// However long a run of quick taps goes on, it makes one cut. But she can tap her way down a list,
// so there the gap is timed from the last tap that removed something.
pub table Control | leeway: F64 | joins_runs: Bool {
  cutter          | 24.0        | true
  remover         | 30.0        | false
}

data Tap { pixel: Point, time: F64 }

// How the last click or tap ended. It's none if that wasn't a tap.
var latest: Tap? = none

// How the press that's under way in the picture began. A browser only counts its clicks in the
// mousedown that comes after its pointerdown.
var landing: Tap? = none
var clicks = 0

// Call this once for each click on a button.
pub fn click_is_repeat(click: PointerEvent, control: Control) -> Bool {
  is_repeat(control, tap_of(click), click.click_count, click)
}

pub fn land(press: PointerEvent) {
  @landing = tap_of(press)
  @clicks = 0
}

pub fn count_clicks(mousedown: PointerEvent) { @clicks = max(@clicks, mousedown.click_count) }

// Call this once as a press in the picture lifts. If it has slipped too many pixels, it's a stroke.
pub fn lift_is_repeat(lift: PointerEvent, slip: F64) -> Bool {
  slip < Control.cutter.leeway and is_repeat(:cutter, copy @landing, @clicks, lift)
}

// Judges a press, and remembers its end for the next one.
fn is_repeat(control: Control, tap: Tap?, click_count: Int, end: PointerEvent) -> Bool {
  repeats = click_count > 1 or follows_latest(tap, control.leeway)
  if control.joins_runs or not repeats { @latest = tap_of(end) }
  repeats
}

fn follows_latest(tap: Tap?, leeway: F64) -> Bool {
  (some(earlier), some(later)) = (@latest, tap) else return false
  later.time - earlier.time < longest_gap and later.pixel.distance_to(earlier.pixel) < leeway
}

fn tap_of(event: PointerEvent) -> Tap? {
  if not (event.touch or event.pen) { return none }
  Tap { pixel: Point(event.client_x, event.client_y), time: event.time_stamp }
}
