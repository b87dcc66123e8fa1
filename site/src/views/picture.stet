// Shows a gray picture on a canvas.
import browser
import ../picture/plane { Plane }
import ../press

// `width` is the most CSS pixels that it takes up. Until there's a picture, it's a blank square.
pub view Picture(picture: Frozen<Plane>?, width: Int, ...canvas) {
  var surface: HTMLCanvasElement? = none

  task repaint {
    restart on picture, width, @surface

    if @surface is some(surface) and picture is some(it) {
      pixels = (F64(width) * window.device_pixel_ratio).round().to_int_clamped(1, it.width)
      paint(surface, it.value, pixels)
    }
  }

  <canvas
    class="picture"
    role="img"
    width="1"
    height="1"
    aria-busy={picture is none}
    style.width="{width}px"
    on.mount={@surface = element}
    ...
  ></canvas>
}

pub fn paint(canvas: HTMLCanvasElement, picture: Plane, side: Int) {
  canvas.width = side
  canvas.height = side
  pen = canvas.get_context("2d") else return
  bytes = press.pixels_of(picture, side)
  pen.put_image_data(ImageData(Uint8ClampedArray(bytes), side, side), 0, 0)
}
