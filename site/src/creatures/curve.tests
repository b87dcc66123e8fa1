test "a curve passes through its points, and is straight between two corners" {
  points = open("0,0 10,5! 10,25! -4,30")
  expect points[0] == point("0,0")
    and points[8] == point("10,5")
    and points.last() == point("-4,30")
  expect points[12] == point("10,15")
}

test "a symmetric curve is closed, and is its own mirror image" {
  points = symmetric("0,-10 8,-4 5,9 0,12!")
  expect points.first() == points.last()
  for i, it in points {
    expect (mirror(it) - points[points.size - 1 - i]).length() < 1e-9
  }
}
