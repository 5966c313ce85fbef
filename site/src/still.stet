// Saving the scene as a still picture.
import browser
import widgets/toasts
import ./paint/painter { Painter }
import ./rules/geometry

// The picture is this wide, whatever the size of the screen.
const pixels: Int = geometry.width * 2

// The painter belongs to the loop that draws the frames, so a request waits here for the next one.
var is_wanted = false

pub fn request() { @is_wanted = true }

pub fn save_if_wanted(painter: Painter) {
  if not @is_wanted { return }
  @is_wanted = false
  download(painter.still(pixels))
}

action download(canvas: HTMLCanvasElement) {
  overlap if running

  picture = await canvas.blob("image/png")
    else return toasts.show("This browser couldn't make the picture.", kind: :error)
  Files.download(File([picture], "canal.png", type: "image/png"))
  toasts.show("Your picture is canal.png, in your downloads.", kind: :success)
}
