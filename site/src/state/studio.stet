// The style of the drawing, and saving it as a file.
import browser
import codec
import storage
import widgets/toasts
import ../paint { paint }
import ../picture/portrait { Style, draw_portrait }
import ./playback

pub const print_width = 3600
pub const print_height = 2640

live saved = storage.slot("style", Style {})
pub live style = @saved.value

pub fn restyle(change: pure fn(edit Style)) { @saved.change(change) }

pub action save_drawing() {
  skip if running

  playback.pause()
  await until not playback.is_catching_up
  name = "{playback.life.plan.garden.habit.name}-year-{playback.year}.png"
  canvas = document.create_element("canvas")
  canvas.width = print_width
  canvas.height = print_height
  paint(canvas, draw_portrait(playback.life, F64(playback.year), @style))
  if encode_png(canvas) is some(bytes) {
    Files.download(Files.from_bytes(name, "image/png", bytes))
  } else {
    toasts.show("This browser couldn’t make the drawing.", kind: :error)
  }
}

// A data URL is made at once, where a Blob can take seconds on a busy machine.
fn encode_png(canvas: HTMLCanvasElement) -> List<u8>? {
  address = try canvas.to_data_url("image/png").as_text()
  codec.from_base64(try address.strip_prefix("data:image/png;base64,"))
}
