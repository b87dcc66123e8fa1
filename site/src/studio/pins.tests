import ../creatures/plate { eye_line }

test "the pins start at a creature's pupils" {
  expect Pin.all.map(pin => Pins {}.place_of(pin)) == [eye_line.left(), eye_line.right()]
}

test "a pin stops at the pad's edge, and short of the other pin on the side that it came from" {
  for (goal, stop) in [
    (Point { x: 33.0, y: 71.0 }, Point { x: 33.0, y: 71.0 }),
    (Point { x: 900.0, y: -12.0 }, Point { x: 100.0, y: -12.0 }),
    (Point { x: -150.0, y: 150.0 }, Point { x: -100.0, y: 100.0 }),
    (Point { x: -20.0, y: -12.0 }, Point { x: -10.0, y: -12.0 }),
    (Point { x: -29.0, y: -12.0 }, Point { x: -10.0, y: -12.0 }),
    (Point { x: -30.0, y: -12.0 }, Point { x: -30.0, y: -12.0 }),
  ] {
    expect Pins {}.moved(:second, goal).place_of(:second) == stop
  }
}

test "however they're moved, the pins stay on the pad and a twentieth of it apart" (
  moves: List<(Pin, i8, i8)>,
) {
  var moved = Pins {}
  for (pin, x, y) in moves {
    // It's aimed near the other pin, since that's where it has to be stopped.
    other = moved.place_of(if pin == :first { :second } else { :first })
    moved = moved.moved(pin, other + Point { x: F64(x), y: F64(y) } / 4.0)
    expect moved.mirrored().mirrored() == moved
    (a, b) = (moved.first, moved.second)
    expect [a.x, a.y, b.x, b.y].all(it => -100.0 <= it <= 100.0)
    expect (a.x - b.x).powi(2) + (a.y - b.y).powi(2) > 99.999
  }
}
