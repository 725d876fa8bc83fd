// The style of the drawing, the view that One scale holds, and saving it as a file.
import browser
import codec
import storage
import widgets/toasts
import ../paint { paint }
import ../picture/camera { Camera }
import ../picture/marks { sheet_width }
import ../picture/portrait { Style, draw_portrait }
import ../picture/survey { Survey }
import ../tree/cut { last_year }
import ../tree/plan { Garden }
import ./planner
import ./playback

pub const print_width = 3600
pub const print_height = 2640

live saved = storage.slot("style", Style {})
pub live style = @saved.value

// The latest view to be found, and the garden that it's for. The first is a guess.
var found = Camera { scale: 50.0, foot: sheet_width / 2.0 }
var surveyed: Garden? = none

live planted = planner.plan.garden_after(0)

pub live still: Camera? = if @style.has_one_scale { some(@found) } else { none }
pub live is_settling = @style.has_one_scale and @surveyed != @planted

pub fn restyle(change: pure fn(edit Style)) { @saved.change(change) }

// The tree on show regrows first. It often has all the years that the survey needs.
task find_view {
  run while @is_settling
  restart on @planted

  await until not playback.is_out_of_date and playback.life.age() == last_year
  var survey = Survey(playback.life)
  loop {
    if survey.camera() is some(camera) {
      @found = camera
      @surveyed = survey.garden()
      return
    }

    _ = await Window.next_frame()
    survey.grow_for_a_frame()
  }
}

pub action save_drawing() {
  skip if running

  playback.pause()
  await until not playback.is_catching_up and not @is_settling
  name = "{playback.life.plan.garden.habit.name}-year-{playback.year}.png"
  canvas = document.create_element("canvas")
  canvas.width = print_width
  canvas.height = print_height
  paint(canvas, draw_portrait(playback.life, F64(playback.year), @style, still: @still))
  if encode_png(canvas) is some(bytes) {
    Files.download(Files.from_bytes(name, "image/png", bytes))
  } else {
    toasts.show("This browser couldn’t make the drawing.", kind: :error)
  }
}

// A data URL is made at once, where a Blob can take seconds on a busy machine.
fn encode_png(canvas: HTMLCanvasElement) -> List<u8>? {
  address = try canvas.to_data_url("image/png").as_text()
  codec.from_base64(try address.strip_prefix("data:image/png;base64,"))
}
