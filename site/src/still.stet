// Saving the scene as a still picture.
import browser
import codec
import widgets/toasts
import ./paint/painter { Painter }
import ./rules/geometry

// The picture is this wide, whatever the size of the screen.
const pixels: Int = geometry.width * 2

// The painter belongs to the loop that draws the frames, so a request waits here for the next one.
var is_wanted = false

pub fn request() { @is_wanted = true }

pub fn save_if_wanted(painter: Painter) {
  if not @is_wanted { return }
  @is_wanted = false
  download(painter.still(pixels))
}

fn download(canvas: HTMLCanvasElement) {
  bytes =
    png_of(canvas) else return toasts.show("This browser couldn't make the picture.", kind: :error)
  Files.download(Files.from_bytes("canal.png", "image/png", bytes))
  toasts.show("Your picture is canal.png, in your downloads.", kind: :success)
}

// A canvas's `blob` waits for the browser to be idle, which can take seconds. This doesn't wait.
fn png_of(canvas: HTMLCanvasElement) -> List<u8>? {
  address = try canvas.to_data_url(type: "image/png").as_text()
  codec.from_base64(try address.strip_prefix("data:image/png;base64,"))
}
