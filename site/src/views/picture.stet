// Shows a gray picture on a canvas, or saves it as a file.
import browser
import ../picture/plane { Plane }
import ../picture/printed_size
import ../press

var pixel_ratio = window.device_pixel_ratio

// It changes when she zooms, or moves the window to another screen.
task follow_pixel_ratio {
  loop {
    await Window.wait_for(["resize"])
    @pixel_ratio = window.device_pixel_ratio
  }
}

// `width` is the most CSS pixels that it takes up. Until there's a picture, it's a blank square.
pub view Picture(picture: Frozen<Plane>?, width: Int, ...canvas) {
  var surface: HTMLCanvasElement? = none

  task repaint {
    restart on picture, width, @surface, @pixel_ratio

    canvas = @surface else return
    if picture is some(it) {
      pixels = (F64(width) * @pixel_ratio).round().to_int_clamped(1, it.width)
      paint(canvas, it.value, pixels)
    } else {
      wipe(canvas, 1)
    }
  }

  <canvas
    class="picture"
    role="img"
    width="1"
    height="1"
    aria-busy={picture is none}
    style.width="{width}px"
    on.mount={@surface = element}
    ...
  ></canvas>
}

// Setting a canvas's size also clears it.
fn wipe(canvas: HTMLCanvasElement, side: Int) {
  canvas.width = side
  canvas.height = side
}

fn paint(canvas: HTMLCanvasElement, picture: Plane, side: Int) {
  wipe(canvas, side)
  canvas.get_context("2d")?.put_image_data(image_of(picture, side), 0, 0)
}

fn image_of(picture: Plane, side: Int) -> ImageData {
  ImageData(Uint8ClampedArray(press.pixels_of(picture, side)), side, side)
}

pub fn download_png(picture: Plane, name: Str, centimeters: Int) {
  canvas = OffscreenCanvas(picture.width, picture.height)
  canvas.get_context("2d")?.put_image_data(image_of(picture, picture.width), 0, 0)
  blob = await canvas.convert_to_blob(type: "image/png")
  png = await Files.read_bytes(File([blob], name)) else panic("the browser lost the picture")
  marked = printed_size.with_width(png, picture.width, centimeters)
  Files.download(Files.from_bytes(name, "image/png", marked))
}
