// Turns a drawing into pixels. The canvas could do this, but then it couldn't be done in a worker
// or a plain test, and each browser would give a slightly different blend.
import math { pi }
import ./drawing { Drawing, Mark, Point, frame_size }
import ./plane { Plane }

// An area's edge is smoothed by filling it along this many lines in each row of pixels.
const scans_per_row = 4

pub fn render(drawing: Drawing, side: Int) -> Plane {
  on_paper = painted(Plane.filled(side, side, drawing.background), drawing.marks)
  backdrop = drawing.backdrop else return on_paper
  backdrop.faded(painted(backdrop.sampled(side), drawing.marks), on_paper)
}

fn painted(ground: Plane, marks: [Mark]) -> Plane {
  var picture = ground
  for mark in marks { paint(edit picture, mark, ground) }

  picture
}

// Works out how much of each pixel the mark covers, in a patch just large enough to hold it.
fn paint(edit picture: Plane, mark: Mark, ground: Plane) {
  scale = F64(picture.width) / frame_size
  middle = Point { x: frame_size / 2.0, y: frame_size / 2.0 }
  pixels = mark.points.map(point => (point + middle) * scale)
  radius = match mark.shape {
    :area => 0.0
    :line(width) | :cut(width) => width * scale / 2.0
  }

  sigma = mark.softness * scale
  (left, right) = span(pixels.map(it => it.x), radius + 3.0 * sigma, picture.width) else return
  (top, bottom) = span(pixels.map(it => it.y), radius + 3.0 * sigma, picture.height) else return
  points = pixels.map(point => point - Point { x: F64(left), y: F64(top) })

  var cover = Plane.filled(right - left, bottom - top, 0.0)
  match mark.shape {
    :area => cover_area(edit cover, points)
    :line(_) => cover_stroke(edit cover, points, _ => radius)
    :cut(_) => cover_stroke(edit cover, points, along => radius * taper(along))
  }

  if sigma > 0.0 { cover = cover.blurred(sigma) }
  for y in 0..cover.height {
    for x in 0..cover.width {
      at = (top + y) * picture.width + left + x
      tone = if mark.uncovers { ground.tones[at] } else { mark.tone }
      picture.tones[at] += (tone - picture.tones[at]) * mark.opacity * cover.at(x, y)
    }
  }
}

// The pixels within `margin` of some coordinates, or none if they're all outside the picture.
fn span(coordinates: [F64], margin: F64, size: Int) -> (Int, Int)? {
  start = ((try coordinates.min()) - margin - 1.0).to_int_clamped(0, size)
  end = ((try coordinates.max()) + margin + 2.0).to_int_clamped(0, size)
  if start < end { (start, end) } else { none }
}

fn taper(along: F64) -> F64 { 0.15 + 0.85 * (pi * along).sin().abs().sqrt() }

// `radius_at` is given how far along the stroke a point is, from 0 to 1.
fn cover_stroke(edit cover: Plane, points: [Point], radius_at: fn(F64) -> F64) {
  last = points.size - 1
  steps = max(last, 1)
  for i in 0..steps {
    radii = (radius_at(F64(i) / F64(steps)), radius_at(F64(i + 1) / F64(steps)))
    cover_segment(edit cover, points[i], points[min(i + 1, last)], radii)
  }
}

fn cover_segment(edit cover: Plane, from: Point, to: Point, radii: (F64, F64)) {
  reach = max(radii.0, radii.1)
  (left, right) = span([from.x, to.x], reach, cover.width) else return
  (top, bottom) = span([from.y, to.y], reach, cover.height) else return
  run = to - from
  length_squared = max(run.x * run.x + run.y * run.y, 1e-9)
  for y in top..bottom {
    for x in left..right {
      dx = F64(x) + 0.5 - from.x
      dy = F64(y) + 0.5 - from.y
      along = ((dx * run.x + dy * run.y) / length_squared).clamp(0.0, 1.0)
      distance = Point { x: dx - run.x * along, y: dy - run.y * along }.length()
      radius = radii.0 + (radii.1 - radii.0) * along

      // A line that's thinner than a pixel is drawn fainter.
      covered = min(radius + 0.5 - distance, min(2.0 * radius, 1.0))
      at = y * cover.width + x
      if covered > cover.tones[at] { cover.tones[at] = covered }
    }
  }
}

fn cover_area(edit cover: Plane, outline: [Point]) {
  for scan, edges in crossings(outline, cover.height * scans_per_row) {
    row = scan / scans_per_row * cover.width
    sorted = edges.sorted()
    for i in 1..sorted.size by 2 {
      (enter, leave) = (sorted[i - 1], sorted[i])
      for x in enter.to_int_clamped(0, cover.width)..leave.ceil().to_int_clamped(0, cover.width) {
        cover.tones[row + x] += (min(leave, F64(x + 1)) - max(enter, F64(x))) / F64(scans_per_row)
      }
    }
  }
}

// For each scan line, the x of every place where the outline crosses it.
fn crossings(outline: [Point], scans: Int) -> List<List<F64>> {
  var found = List.filled(scans, List<F64>())
  for i, from in outline {
    to = outline[(i + 1) % outline.size]
    for scan in scan_below(min(from.y, to.y), scans)..scan_below(max(from.y, to.y), scans) {
      y = (F64(scan) + 0.5) / F64(scans_per_row)
      found[scan].push(from.x + (to.x - from.x) * (y - from.y) / (to.y - from.y))
    }
  }

  found
}

fn scan_below(y: F64, scans: Int) -> Int {
  (y * F64(scans_per_row) - 0.5).ceil().to_int_clamped(0, scans)
}
