// What the gardener is doing to the picture with her pointer or the keyboard.
import browser
import ../picture/camera { Camera }
import ../picture/handles { Handle, handle_at }
import ../picture/marks { Point, sheet_height, sheet_width }
import ../tree/cut { Cut, Spot }
import ../tree/plan { Garden }
import ../tree/pruning { cut_across, shoot_near }
import ./planner
import ./playback
import ./presses
import ./saw
import ./viewfinder

// These are lengths on the sheet. A stroke that's shorter than `shortest_stroke` is a click.
const reach = 18.0
const shortest_stroke = 8.0
const key_step = 16.0
const fine_key_step = 4.0

pub table Job | label: Str {
  plant       | "Plant"
  prune       | "Prune"
  events      | "Events"
  draw        | "Draw"
}

// A handle comes with the garden as it was when she took hold of it.
pub type Held = saw | handle(handle: Handle, garden: Garden)

// `pointer` is none for a stroke that the keyboard began. `start` was seen through `camera`.
pub data Grip { pointer: Int?, start: Point, camera: Camera, held: Held }

pub var job = Job.plant
var pointer: Point? = none
pub var grip: Grip? = none
var is_keyed = false

// A dial or a slider that she's holding lets go whenever this changes.
pub var times_called_off = 0

// Where the keyboard is pointing.
pub live crosshair = if @is_keyed { @pointer } else { none }

pub live handle = find_handle()

// The shoot that she's pointing at.
pub live target = find_target()

// The cut that she'd make by letting go, or by clicking.
pub live aimed_cut = aim()

fn find_handle() -> Handle? {
  if @job != :plant { return none }
  handle_at(try @pointer, playback.garden, viewfinder.camera)
}

fn find_target() -> Size? {
  if playback.is_playing or @handle is not none { return none }
  shoot_near(
    playback.life.years[playback.year].skeleton,
    viewfinder.camera.place(try @pointer),
    reach / viewfinder.camera.scale,
  )
}

fn aim() -> Cut? {
  if @job != :prune or playback.is_catching_up { return none }

  end = try @pointer
  if @grip is some(grip) and grip.start.distance_to(end) >= shortest_stroke {
    return Cut {
      year: playback.year,
      from: Spot.near(viewfinder.camera.place(grip.start)),
      to: Spot.near(viewfinder.camera.place(end)),
    }
  }

  cut_across(playback.life.years[playback.year].skeleton, try @target, playback.year)
}

pub fn take_up(chosen: Job) {
  drop()
  @job = chosen
  if chosen is :prune | :events { playback.pause() }
}

fn point_of(event: PointerEvent) -> Point {
  scale = sheet_width / max(event.width, 1.0)
  Point(event.x * scale, event.y * scale)
}

// Whether a finger landed before all the others on the page had lifted.
fn is_extra_finger(event: PointerEvent) -> Bool {
  event.touch and browser.event_of(event.handle)?.as<browser.PointerEvent>()?.is_primary == false
}

// A second finger makes the touch a pinch, wherever it lands. The page hears it after the picture
// has, so that finger lets go of the saw too.
pub fn notice_pinch(event: PointerEvent) {
  if @job == :prune and is_extra_finger(event) { drop() }
}

pub fn press(event: PointerEvent) {
  put_crosshair_away()
  if event.button != 0 or @grip is not none { return }

  @pointer = point_of(event)
  if @job == :prune {
    playback.pause()
    @grip = Grip {
      pointer: event.id,
      start: point_of(event),
      camera: viewfinder.camera,
      held: :saw,
    }

    presses.land(event)
  } else if @handle is some(handle) {
    held = Held.handle(handle, planner.garden)
    @grip = Grip { pointer: event.id, start: point_of(event), camera: viewfinder.camera, held }
  }
}

pub fn move(event: PointerEvent) {
  if @grip is some(grip) and grip.pointer != event.id { return }

  // A finger that has lost the saw turns nothing red.
  if @job == :prune and event.touch and @grip is none { return }

  put_crosshair_away()
  @pointer = point_of(event)
  if @grip is some(grip) and grip.held is :handle(held, garden) {
    planner.try_out(
      (edit it) => held.drag(edit it, garden, grip.start, point_of(event), grip.camera)
    )
  }
}

pub fn release(event: PointerEvent) {
  if @grip?.pointer != event.id { return }

  if @grip is some(grip) and grip.held is :saw { lift_saw(grip, event) } else { planner.settle() }
  drop()
}

fn lift_saw(lifted: Grip, event: PointerEvent) {
  slip = lifted.start.distance_to(point_of(event)) * event.width / sheet_width
  if not presses.lift_is_repeat(event, slip) { saw.ask(:aimed(@aimed_cut)) }
}

// A finger leaves as soon as it lifts, and the limb that it tapped should stay picked out.
pub fn leave(event: PointerEvent) {
  if @grip is none and not event.touch and not @is_keyed { @pointer = none }
}

// The arrows move the crosshair. With the saw, Space begins a stroke, and Enter makes the cut.
pub fn press_key(event: KeyEvent) {
  is_dragging = @grip is not none and not @is_keyed
  if is_dragging or event.ctrl or event.alt or event.meta { return }

  step = if event.shift { fine_key_step } else { key_step }
  saw_at = if @job == :prune { @crosshair } else { none }
  match (event.key, saw_at) {
    ("ArrowLeft", _) => steer(-step, 0.0)
    ("ArrowRight", _) => steer(step, 0.0)
    ("ArrowUp", _) => steer(0.0, -step)
    ("ArrowDown", _) => steer(0.0, step)
    (" ", some(start)) => @grip = Grip {
      pointer: none,
      start,
      camera: viewfinder.camera,
      held: :saw,
    }
    ("Enter", some(_)) => if not event.repeat {
      saw.ask(:aimed(@aimed_cut))
      @grip = none
    }
    else => return
  }

  event.prevent_default()
}

fn steer(right: F64, down: F64) {
  playback.pause()
  to = (@pointer else Point(sheet_width / 2.0, sheet_height / 2.0)).moved(right, down)
  @pointer = Point(to.x.clamp(0.0, sheet_width), to.y.clamp(0.0, sheet_height))
  @is_keyed = true
}

pub fn put_crosshair_away() {
  if not @is_keyed { return }

  @is_keyed = false
  @grip = none
  @pointer = none
}

// Ends a gesture, and forgets whatever it hasn't finished.
pub fn drop() {
  planner.discard_draft()
  @grip = none
  @pointer = none
}

// Drops whatever she's dragging, in the picture or on the bench.
pub fn call_off() {
  drop()
  @times_called_off += 1
}
