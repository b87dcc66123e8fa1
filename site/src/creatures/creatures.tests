import math

// How alike two pictures of one size are, from -1 for a negative to 1 for a copy.
fn likeness(a: Plane, b: Plane) -> F64 {
  (a_mean, b_mean) = (a.mean(), b.mean())
  shared = math.sum_of_pairs(a.tones, b.tones, (p, q) => (p - a_mean) * (q - b_mean))
  shared / F64(a.tones.size) / (a.contrast() * b.contrast())
}

fn lines_of(picture: Plane) -> Plane {
  var lines = picture
  lines.add(picture.blurred(1.5), weight: -1.0)
  lines
}

test "each animal has its own drawing" {
  expect Animal.all.map(drawing_of) == [
    eagle.drawing(),
    lion.drawing(),
    owl.drawing(),
    panda.drawing(),
    wolf.drawing(),
    ram.drawing(),
  ]
}

test "every creature has a dark pupil in a pale iris at the same two places" {
  animal = each(Animal.all)
  picture = portrait(animal, 400)
  iris_row = if animal == :owl { 193 } else { 183 }
  for x in [160, 240] {
    expect picture.at(x, 177) < 0.05 and picture.at(x, iris_row) > 0.8
  }
}

test "each blend is its fine animal in its lines, and its coarse animal when it's small" {
  animal = each(Animal.all)
  blended = layers(animal, 240).blend()
  (fine, coarse) = (portrait(animal, 240), portrait(animal.partner(), 240))
  expect likeness(lines_of(blended), lines_of(fine)) > 0.9
  expect likeness(lines_of(blended), lines_of(coarse)) < 0.25
  expect likeness(blended.shrunk(20), coarse.shrunk(20)) > 0.95
}
