// The two points of a pad that its picture is lined up by.
import ../picture/drawing { Point, frame_edge, frame_size }
import ./sketch { Spot }

const least_gap = 0.05 * frame_size

pub table Pin | number: Int {
  first       | 1
  second      | 2
}

// They start where a creature's pupils lie.
pub data Pins {
  first: Spot = Spot { x: -20.0, y: -12.0 },
  second: Spot = Spot { x: 20.0, y: -12.0 },
} where is_on_pad(first) and is_on_pad(second) and gap(first, second) >= least_gap

fn is_on_pad(spot: Spot) -> Bool { spot.x.abs() <= frame_edge and spot.y.abs() <= frame_edge }

fn gap(first: Spot, second: Spot) -> F64 { (second.point() - first.point()).length() }

pub fn Pins.place_of(self, pin: Pin) -> Point {
  if pin == :first { @first.point() } else { @second.point() }
}

// They trade numbers, or lining up by them would turn a mirrored picture upside down.
pub fn Pins.mirrored(self) -> Pins {
  Pins { first: @second.mirrored(), second: @first.mirrored() }
}

// Takes a pin to `goal`, but stops it at the pad's edge, or on its way if the other is too near.
pub fn Pins.moved(self, pin: Pin, goal: Point) -> Pins {
  claim if pin == :first { result.second == @second } else { result.first == @first }

  var too_far = Point {
    x: goal.x.clamp(-frame_edge, frame_edge),
    y: goal.y.clamp(-frame_edge, frame_edge),
  }

  if @with_pin_at(pin, too_far) is some(arrived) { return arrived }

  // Each try halves the stretch in which it has to stop.
  var stopped = self
  for _ in 0..16 {
    halfway = stopped.place_of(pin).toward(too_far, 0.5)
    if @with_pin_at(pin, halfway) is some(nearer) { stopped = nearer } else { too_far = halfway }
  }

  stopped
}

fn Pins.with_pin_at(self, pin: Pin, place: Point) -> Pins? {
  (first, second) = if pin == :first {
    (Spot.near(place), @second)
  } else {
    (@first, Spot.near(place))
  }

  if not (is_on_pad(first) and is_on_pad(second) and gap(first, second) >= least_gap) {
    return none
  }

  Pins { first, second }
}
