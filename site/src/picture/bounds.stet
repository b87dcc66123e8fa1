// An upright rectangle in a picture's frame, and finding the one that holds a drawing's ink.
import ./drawing { Anchors, Drawing, Point, frame_edge, frame_size }
import ./raster

pub type Bounds { left: F64, right: F64, top: F64, bottom: F64 }

// A square that reaches `half` each way from the frame's middle.
pub fn square(half: F64) -> Bounds {
  Bounds { left: -half, right: half, top: -half, bottom: half }
}

pub fn Bounds.outline(self) -> List<Point> {
  corners = [(@left, @top), (@right, @top), (@right, @bottom), (@left, @bottom), (@left, @top)]
  corners.map(((x, y)) => Point { x, y })
}

pub fn Bounds.widened(self, margin: F64) -> Bounds {
  Bounds {
    left: @left - margin,
    right: @right + margin,
    top: @top - margin,
    bottom: @bottom + margin,
  }
}

// The left and right of the smallest square that holds these bounds, with the same center.
pub fn Bounds.anchors(self) -> Anchors {
  gap = max(@right - @left, @bottom - @top)
  Anchors { left_x: (@left + @right - gap) / 2.0, y: (@top + @bottom) / 2.0, gap }
}

// This goes by the pixels, one to a unit, because the marks don't say what the eraser has left.
pub fn of_ink(drawing: Drawing) -> Bounds? {
  picture = raster.render(drawing, frame_size.to_int_clamped(1, 1000))
  var columns = List<F64>(), rows = List<F64>()
  for i, tone in picture.tones {
    if tone < 0.5 {
      columns.push(F64(i % picture.width) - frame_edge)
      rows.push(F64(i / picture.width) - frame_edge)
    }
  }

  Bounds {
    left: try columns.min(),
    right: (try columns.max()) + 1.0,
    top: try rows.min(),
    bottom: (try rows.max()) + 1.0,
  }
}
