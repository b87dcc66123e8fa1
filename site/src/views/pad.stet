// A square to draw on, with a mouse, a pen or a finger.
import browser
import ../picture/backdrop { Gray }
import ../picture/drawing { Point, frame_edge, frame_size }
import ../picture/ink { ink_color, pad_paper_color }
import ../press
import ../studio/sketch { Sketch, Spot, Stroke, Tool }

const canvas_side = 800

// A stroke that's still being drawn, and the pointer that's drawing it.
data Draft { pointer: Int, stroke: Stroke }

pub view Pad(
  sketch: Sketch,
  backing_pixels: Frozen<Gray>?,
  tool: Tool,
  on.stroke: Stroke,
  ...canvas,
) {
  var surface: HTMLCanvasElement? = none
  var draft: Draft? = none
  var printed_backing: OffscreenCanvas? = none

  // A second finger, or a palm, is ignored while the first is down.
  fn begin(event: PointerEvent) {
    finish(event)
    if event.button != 0 or @draft is not none { return }
    @draft = Draft { pointer: event.id, stroke: Stroke { tool, spots: [spot_under(event)] } }
  }

  fn extend(event: PointerEvent) {
    if edit @draft is some(it) and it.pointer == event.id {
      it.stroke.spots.push(spot_under(event))
    }
  }

  fn finish(event: PointerEvent) {
    if @draft is some(it) and it.pointer == event.id {
      on.stroke(it.stroke)
      @draft = none
    }
  }

  task print_backing {
    restart on backing_pixels

    @printed_backing = backing_pixels.map(it => printed(it.value))
  }

  // The pins aren't painted here, so moving one needs no repaint.
  task repaint {
    restart on sketch.strokes, sketch.older_strokes, sketch.is_mirrored, @printed_backing, @surface

    pen = @surface?.get_context("2d") else return
    wipe(pen)
    for stroke in sketch.strokes[..sketch.older_strokes] {
      pen.global_composite_operation = if stroke.tool == :eraser {
        :destination_out
      } else {
        :source_over
      }

      draw(pen, stroke)
    }

    // The backing goes under the ink that those have left, and the paper under that.
    pen.global_composite_operation = :destination_over
    if @printed_backing is some(it) { lay(pen, it, sketch.is_mirrored) }
    pen.fill_style = pad_paper_color
    pen.fill_rect(-frame_edge, -frame_edge, frame_size, frame_size)

    pen.global_composite_operation = :source_over
    for stroke in sketch.strokes[sketch.older_strokes..] { draw(pen, stroke) }
  }

  // Only the new stroke is drawn as the pointer moves, so a crowded pad keeps up.
  task follow_pointer {
    restart on @draft

    pen = @surface?.get_context("2d") else return
    if @draft is some(it) { draw(pen, it.stroke) }
  }

  <canvas
    role="img"
    width={canvas_side}
    height={canvas_side}
    on.mount={@surface = element}
    on.pointerdown={begin(event)}
    on.pointermove={extend(event)}
    on.pointerup={finish(event)}
    on.pointercancel={finish(event)}
    ...
  ></canvas>
}

fn spot_under(event: PointerEvent) -> Spot {
  Spot.near(Point { x: event.x / event.width - 0.5, y: event.y / event.height - 0.5 } * frame_size)
}

// Leaves the canvas transparent, and sets the pen to work in the frame's units.
fn wipe(pen: CanvasRenderingContext2D) {
  scale = F64(canvas_side) / frame_size
  pen.set_transform(scale, 0, 0, scale, canvas_side / 2, canvas_side / 2)
  pen.clear_rect(-frame_edge, -frame_edge, frame_size, frame_size)
  pen.line_cap = :round
  pen.line_join = :round
}

// The picture in the pad's own ink and paper, so that the eraser matches its white.
fn printed(picture: Gray) -> OffscreenCanvas {
  canvas = OffscreenCanvas(picture.width, picture.height)
  bytes = Uint8ClampedArray(press.pad_pixels_of(picture))
  canvas.get_context("2d")?.put_image_data(ImageData(bytes, picture.width, picture.height), 0, 0)
  canvas
}

fn lay(pen: CanvasRenderingContext2D, picture: OffscreenCanvas, is_mirrored: Bool) {
  corner = backdrop.centered_corner(picture.width, picture.height)
  pen.image_smoothing_quality = :high
  pen.save()
  if is_mirrored { pen.scale(-1, 1) }
  pen.draw_image(picture, -corner.x, -corner.y, 2.0 * corner.x, 2.0 * corner.y)
  pen.restore()
}

fn draw(pen: CanvasRenderingContext2D, stroke: Stroke) {
  first = stroke.spots.first() else return
  pen.stroke_style = if stroke.tool == :eraser { pad_paper_color } else { ink_color }
  pen.line_width = stroke.tool.width
  pen.begin_path()

  // A line of no length may not be drawn at all, and a tap should leave a dot.
  pen.move_to(first.x + 0.01, first.y)
  for spot in stroke.spots { pen.line_to(spot.x, spot.y) }
  pen.stroke()
}
