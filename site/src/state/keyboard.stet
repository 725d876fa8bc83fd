// The arrows move a crosshair in the picture. With the saw, Space begins a stroke, and Enter cuts.
import ../picture/marks { Point, sheet_height, sheet_width }
import ./aim
import ./hand { Grip }
import ./jobs
import ./playback
import ./saw
import ./viewfinder

// These are lengths on the sheet.
const coarse_step = 16.0
const fine_step = 4.0

pub live crosshair: Point? = if hand.gesture is :steering(at, _) { at } else { none }

pub fn press(event: KeyEvent) {
  if hand.gesture is :dragging(_, _, _) or event.ctrl or event.alt or event.meta { return }

  step = if event.shift { fine_step } else { coarse_step }
  saw_at = if jobs.current == :prune { @crosshair } else { none }
  match (event.key, saw_at) {
    ("ArrowLeft", _) => steer(-step, 0.0)
    ("ArrowRight", _) => steer(step, 0.0)
    ("ArrowUp", _) => steer(0.0, -step)
    ("ArrowDown", _) => steer(0.0, step)
    (" ", some(at)) => begin_stroke(at)
    ("Enter", some(at)) => if not event.repeat { cut(at) }
    else => return
  }

  event.prevent_default()
}

fn steer(right: F64, down: F64) {
  playback.pause()
  to = (hand.point else Point(sheet_width / 2.0, sheet_height / 2.0)).moved(right, down)
  at = Point(to.x.clamp(0.0, sheet_width), to.y.clamp(0.0, sheet_height))
  hand.turn_to(:steering(at, hand.grip))
}

fn begin_stroke(at: Point) {
  hand.turn_to(:steering(at, Grip { held: :saw, start: at, camera: viewfinder.camera }))
}

fn cut(at: Point) {
  saw.ask(:aimed(aim.cut))
  hand.turn_to(:steering(at, none))
}

pub fn put_crosshair_away() {
  if @crosshair is not none { hand.turn_to(:away) }
}
