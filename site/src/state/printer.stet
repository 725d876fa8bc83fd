// Saves drawings as files, each as it was when she pressed, and in the order of the presses.
import browser
import codec
import widgets/toasts
import ../paint { paint }
import ../picture/camera { Camera }
import ../picture/marks { Layer }
import ../picture/portrait { Style, draw_portrait }
import ../tree/calendar { Year }
import ../tree/life { Life }
import ../tree/plan { Plan }
import ./planner
import ./playback
import ./studio
import ./viewfinder

pub const print_width = 3600
pub const print_height = 2640

// All that decides what a saved drawing shows.
data Order { plan: Plan, year: Year, style: Style, has_one_scale: Bool }

var latest_order: Order? = none
pub live is_saving = fill_order.running

live is_page_ready = not playback.is_catching_up and not viewfinder.is_seeking

// Pressing again for a drawing that's still to come gives no second file.
pub fn save_drawing() {
  playback.pause()
  order = Order {
    plan: planner.plan,
    year: playback.wanted_year,
    style: studio.style,
    has_one_scale: studio.has_one_scale,
  }

  if @is_saving and @latest_order == order { return }

  @latest_order = order
  fill_order(order)
}

action fill_order(order: Order) {
  queue if running

  life = await life_for(order)
  still: Camera? = if order.has_one_scale { await viewfinder.still_view_for(life) } else { none }
  download(
    "{order.plan.garden.habit.name}-year-{order.year}.png",
    draw_portrait(life, F64(order.year), order.style, still: still),
  )
}

// It waits for the page while that's working on the same plan. If she moves on, it grows the rest
// itself.
fn life_for(order: Order) -> Life {
  await until @is_page_ready or planner.plan != order.plan
  var life = copy playback.life
  life.replan(order.plan)
  while life.age() < order.year {
    _ = await Window.next_frame()
    life.grow_for_a_frame()
  }

  life
}

fn download(name: Str, layers: [Layer]) {
  canvas = document.create_element("canvas")
  canvas.width = print_width
  canvas.height = print_height
  paint(canvas, layers)
  if encode_png(canvas) is some(bytes) {
    Files.download(Files.from_bytes(name, "image/png", bytes))
  } else {
    toasts.show("This browser couldn’t make the drawing.", kind: :error)
  }
}

// A data URL is made at once, where a Blob can take seconds on a busy machine.
fn encode_png(canvas: HTMLCanvasElement) -> List<u8>? {
  address = try canvas.to_data_url("image/png").as_text()
  codec.from_base64(try address.strip_prefix("data:image/png;base64,"))
}
