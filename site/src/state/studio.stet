// The style of the drawing, the view that One scale holds, and saving it as a file.
import browser
import codec
import storage
import widgets/toasts
import ../paint { paint }
import ../picture/camera { Camera }
import ../picture/marks { sheet_width }
import ../picture/portrait { Style, draw_portrait }
import ../picture/survey { Survey }
import ../tree/calendar { Year, last_year }
import ../tree/life { Life }
import ../tree/plan { Garden, Plan }
import ./planner
import ./playback

pub const print_width = 3600
pub const print_height = 2640

// All that decides what a saved drawing shows.
data Order { plan: Plan, year: Year, style: Style }

var latest_order: Order? = none
pub live is_saving = fill_order.running

live saved = storage.slot("style", Style {})
pub live style = @saved.value

// The latest view to be found, and the garden that it's for. The first is a guess.
var found = Camera { scale: 50.0, foot: sheet_width / 2.0 }
var surveyed: Garden? = none

live planted = planner.plan.garden_after(0)

pub live still: Camera? = if @style.has_one_scale { some(@found) } else { none }
pub live is_settling = @style.has_one_scale and @surveyed != @planted

pub fn restyle(change: pure fn(edit Style)) { @saved.change(change) }

// The tree on show regrows first. It often has all the years that the survey needs.
task find_view {
  run while @is_settling
  restart on @planted

  await until not playback.is_out_of_date and playback.life.age() == last_year
  garden = copy @planted
  @found = await seek_view(playback.life)
  @surveyed = garden
}

fn seek_view(take life: Life) -> Camera {
  var survey = Survey(life)
  loop {
    if survey.camera() is some(camera) { return camera }
    _ = await Window.next_frame()
    survey.grow_for_a_frame()
  }
}

// Pressing again for a drawing that's still to come gives no second file.
pub fn save_drawing() {
  playback.pause()
  order = Order { plan: planner.plan, year: playback.wanted_year, style: @style }
  if @is_saving and @latest_order == order { return }

  @latest_order = order
  fill_order(order)
}

// It waits for the page's tree and view while those are the ones that it needs. If she moves on, it
// grows the rest itself.
action fill_order(order: Order) {
  queue if running

  await until planner.plan != order.plan or not (playback.is_catching_up or @is_settling)
  var life = copy playback.life
  life.replan(order.plan)
  while life.age() < order.year {
    _ = await Window.next_frame()
    life.grow_for_a_frame()
  }

  still_view: Camera? = if not order.style.has_one_scale {
    none
  } else if @surveyed == order.plan.garden_after(0) {
    @found
  } else {
    await seek_view(life)
  }

  name = "{order.plan.garden.habit.name}-year-{order.year}.png"
  canvas = document.create_element("canvas")
  canvas.width = print_width
  canvas.height = print_height
  paint(canvas, draw_portrait(life, F64(order.year), order.style, still: still_view))
  if encode_png(canvas) is some(bytes) {
    Files.download(Files.from_bytes(name, "image/png", bytes))
  } else {
    toasts.show("This browser couldn’t make the drawing.", kind: :error)
  }
}

// A data URL is made at once, where a Blob can take seconds on a busy machine.
fn encode_png(canvas: HTMLCanvasElement) -> List<u8>? {
  address = try canvas.to_data_url("image/png").as_text()
  codec.from_base64(try address.strip_prefix("data:image/png;base64,"))
}
