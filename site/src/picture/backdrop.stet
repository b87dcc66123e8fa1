// A picture of pixels that lies under a drawing's marks, and fades out where it ends.
import ./drawing { Point, frame_size }
import ./plane { Plane }

// A fade takes this share of the frame, but at most that share of a small picture.
const fade_share_of_frame = 0.12
const fade_share_of_picture = 0.25

// A byte to a pixel, row by row, where 0 is ink and 255 is paper. That's an eighth of a Plane's
// size, which matters since it's copied to the worker after every stroke.
pub data Gray { width: Int, height: Int, levels: List<u8> }

pub fn Gray.of(picture: Plane) -> Gray {
  levels = picture.tones.map(tone => u8((255.0 * tone + 0.5).to_int_clamped(0, 255)))
  Gray { width: picture.width, height: picture.height, levels }
}

pub fn Gray.plane(self) -> Plane {
  Plane { width: @width, height: @height, tones: @levels.map(level => F64(level) / 255.0) }
}

pub fn Gray.mirrored(self) -> Gray {
  var levels = @levels
  for y in 0..@height { levels[y * @width..(y + 1) * @width].reverse() }

  Gray { width: @width, height: @height, levels }
}

expect Gray { width: 3, height: 2, levels: [1, 2, 3, 4, 5, 6] }.mirrored()
  == Gray { width: 3, height: 2, levels: [3, 2, 1, 6, 5, 4] }

// It hangs from its top edge, so wherever that's put, it can't be mirrored or stretched.
pub data Backdrop { picture: Frozen<Gray>, top_left: Point, top_right: Point }

pub fn Backdrop.moved(self, move: fn(Point) -> Point) -> Backdrop {
  Backdrop { ..self, top_left: move(@top_left), top_right: move(@top_right) }
}

// The picture whole, in the middle of the frame, and as large as it fits.
pub fn centered(picture: Frozen<Gray>) -> Backdrop {
  Point { x, y } = centered_corner(picture.width, picture.height)
  Backdrop { picture, top_left: Point { x: -x, y: -y }, top_right: Point { x, y: -y } }
}

// Where that puts its bottom right corner.
pub fn centered_corner(width: Int, height: Int) -> Point {
  Point { x: F64(width), y: F64(height) } * (frame_size / 2.0 / F64(max(width, height)))
}

// How a frame's pixels lie on the picture, in the picture's own pixels.
type Grid { corner: Point, step: Point }

fn Grid.at(self, x: F64, y: F64) -> Point {
  Point { x: @corner.x + x * @step.x - y * @step.y, y: @corner.y + x * @step.y + y * @step.x }
}

fn Backdrop.grid(self, side: Int) -> Grid {
  top = @top_right - @top_left
  per_unit = Point { x: top.x, y: -top.y } * (F64(@picture.width) / (top.x * top.x + top.y * top.y))
  half = frame_size / 2.0
  corner = Grid { corner: Point {}, step: per_unit }.at(-half - @top_left.x, -half - @top_left.y)
  Grid { corner, step: per_unit * (frame_size / F64(side)) }
}

// The picture in a frame of `side` pixels. Past its edges, it goes on as it is at them.
pub fn Backdrop.sampled(self, side: Int) -> Plane {
  grid = @grid(side)
  var source = @picture.plane()

  // Skipping pixels would turn fine lines into false coarse patterns.
  stride = grid.step.length()
  if stride > 1.0 {
    source = source.blurred(0.6 * (stride * stride - 1.0).sqrt())
  }

  tones = List.filled_by(side * side, i => {
    between_pixels(source, grid.at(F64(i % side) + 0.5, F64(i / side) + 0.5))
  })

  Plane { width: side, height: side, tones }
}

fn between_pixels(picture: Plane, place: Point) -> F64 {
  (left, right, across) = neighbors(place.x, picture.width)
  (top, bottom, down) = neighbors(place.y, picture.height)
  upper = mix(picture.at(left, top), picture.at(right, top), across)
  lower = mix(picture.at(left, bottom), picture.at(right, bottom), across)
  mix(upper, lower, down)
}

// The two pixels whose middles a coordinate is between, and how far it is toward the second.
fn neighbors(coordinate: F64, size: Int) -> (Int, Int, F64) {
  place = (coordinate - 0.5).clamp(0.0, F64(size - 1))
  first = place.to_int_clamped(0, size - 1)
  (first, min(first + 1, size - 1), place - F64(first))
}

fn mix(from: F64, to: F64, share: F64) -> F64 { from + (to - from) * share }

// Joins the marks as they look on the picture to the same marks as they look on the paper round it.
// That paper is given the tone of the picture's rim, or the picture would show as a box. Ink there
// is as far below that tone as it was below the paper's, so it shows even beside a black picture.
pub fn Backdrop.faded(self, on_picture: Plane, on_paper: Plane) -> Plane {
  presence = @presence(on_picture.width)
  var rim_sum = 0.0, rim_weight = 0.0
  for i, share in presence {
    weight = share * (1.0 - share) * on_paper.tones[i]
    rim_sum += weight * on_picture.tones[i]
    rim_weight += weight
  }

  rim_tone = if rim_weight > 0.0 { rim_sum / rim_weight } else { 1.0 }
  tones = List.filled_by(presence.size, i => {
    mix(on_paper.tones[i] + rim_tone - 1.0, on_picture.tones[i], presence[i])
  })

  Plane { width: on_picture.width, height: on_picture.height, tones }
}

// How much of the picture each pixel has, from 0 to 1. Only an edge that's in the frame fades.
fn Backdrop.presence(self, side: Int) -> List<F64> {
  grid = @grid(side)
  (width, height, end) = (F64(@picture.width), F64(@picture.height), F64(side))
  corners = [grid.at(0.0, 0.0), grid.at(end, 0.0), grid.at(0.0, end), grid.at(end, end)]
  edges = [
    Edge { inward: Point { x: 1.0 }, offset: 0.0 },
    Edge { inward: Point { y: 1.0 }, offset: 0.0 },
    Edge { inward: Point { x: -1.0 }, offset: width },
    Edge { inward: Point { y: -1.0 }, offset: height },
  ]

  pixel = grid.step.length()
  fade = min(fade_share_of_frame * end * pixel, fade_share_of_picture * min(width, height))
  var presence = List.filled(side * side, 1.0)
  for edge in edges.filter(it => corners.any(corner => it.depth_of(corner) < -1e-6)) {
    for y in 0..side {
      for x in 0..side {
        // The fade ends a pixel short, since the pixels on the edge have some paper in them.
        depth = edge.depth_of(grid.at(F64(x) + 0.5, F64(y) + 0.5)) - pixel
        along = (depth / fade).clamp(0.0, 1.0)
        presence[y * side + x] *= along * along * (3.0 - 2.0 * along)
      }
    }
  }

  presence
}

type Edge { inward: Point, offset: F64 }

fn Edge.depth_of(self, place: Point) -> F64 { @offset + @inward.x * place.x + @inward.y * place.y }
