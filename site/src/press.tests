import ./picture/measuring { balance_in, tones_of }

test "a creature's two layers are still balanced in the bytes that go to the canvas" {
  animal = each(Animal.all)
  shown = tones_of(pixels_of(prints_of(animal).blend.value, 720), 720)
  expect balance_in(shown, creatures.layers(animal, 720)).is_near(1.0, 0.02)
}
