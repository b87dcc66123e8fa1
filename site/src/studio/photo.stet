// Turns a file into a photo that's small enough to be saved with her strokes, and that into pixels.
import browser
import ../picture/backdrop { Gray }
import ./sketch { Photo }

// A smaller picture is enlarged to this too, so that the JPEG's blocks are never large.
const longer_side = 1200.0
const quality = 0.92

// It's gray and upright, with paper where it was transparent. Returns none if it can't be read.
pub fn from_file(file: File) -> Photo? {
  // A test's clock stops here until it waits, which lets it act while a photo is being read.
  await sleep(1ms)
  bitmap = try await decoded(file)
  scale = longer_side / F64(max(bitmap.width, bitmap.height))
  width = max((F64(bitmap.width) * scale).round(), 1.0)
  height = max((F64(bitmap.height) * scale).round(), 1.0)
  canvas = OffscreenCanvas(width, height)
  pen = pen_of(canvas)
  pen.fill_style = "white"
  pen.fill_rect(0, 0, width, height)
  pen.image_smoothing_quality = :high
  pen.draw_image(bitmap, 0, 0, width, height)
  bitmap.close()

  // This gives every pixel the saturation of white, which has none.
  pen.global_composite_operation = :saturation
  pen.fill_rect(0, 0, width, height)
  jpeg = await canvas.convert_to_blob(type: "image/jpeg", quality: quality) catch _ { return none }
  Photo { jpeg: Frozen.of(try await Files.read_bytes(File([jpeg], "photo"))) }
}

// Returns none if it was damaged while it was saved.
pub fn pixels_of(photo: Photo) -> Gray? {
  bitmap = try await decoded(Files.from_bytes("photo", "image/jpeg", photo.jpeg.value))
  (width, height) = (bitmap.width, bitmap.height)
  pen = pen_of(OffscreenCanvas(width, height))
  pen.draw_image(bitmap, 0, 0)
  bitmap.close()
  bytes = pen.get_image_data(0, 0, width, height).data.list()
  Gray { width, height, levels: List.filled_by(width * height, i => bytes[4 * i]) }
}

fn decoded(file: File) -> ImageBitmap? {
  await window.create_image_bitmap(file) catch _ { return none }
}

// The hint keeps the work off the GPU, which has a limit on a picture's size.
fn pen_of(canvas: OffscreenCanvas) -> OffscreenCanvasRenderingContext2D {
  canvas.get_context("2d", will_read_frequently: true) else panic("a new canvas has a 2D context")
}
