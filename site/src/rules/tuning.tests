test "a picture that fills the angle of her flip gets the cutoff that she was tested with" {
  // 100 pixels are 2.13 degrees, and so are 11 cm from 2.959 m.
  expect tune(100, 11, 2.959).cutoff.is_near(14.0, 0.01)
}

test "twice as far needs half the cutoff, and so does an eye that flips at twice the size" {
  expect tune(100, 18, 2.0).cutoff.is_near(33.87, 0.01)
  expect tune(100, 18, 4.0).cutoff.is_near(16.94, 0.01)
  expect tune(200, 18, 2.0).cutoff.is_near(16.94, 0.01)
}

test "a distance that can't be had gives way to the nearest that can" {
  too_near = tune(100, 18, 0.5)
  expect too_near.is_limited and too_near.cutoff == 36.0 and too_near.meters.is_near(1.88, 0.01)
  too_far = tune(100, 7, 8.0)
  expect too_far.is_limited and too_far.cutoff == 8.0 and too_far.meters.is_near(3.30, 0.01)
}

test "the distance that's given is always the one that the cutoff suits" (
  flip_size: FlipSize,
  width: Centimeters,
  meters: Meters,
) {
  tuning = tune(flip_size, width, meters)

  // From there, the picture looks this many pixels wide, and its cycles are as fine as at her flip.
  pixels = (2.0 * (F64(width) / 100.0).atan2(2.0 * tuning.meters)).to_degrees() / 0.0213
  expect (pixels / tuning.cutoff).is_near(F64(flip_size) / 14.0, 1e-6)
}
