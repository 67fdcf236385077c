import ./microscope { expose, light, pyramid, sample }

test "images that hardly overlap don't share three spots" {
  image = pyramid(expose(light(sample(1)), 10.0, 1))
  expect shares_three_spots(image, image, Offset {})
  expect not shares_three_spots(image, image, Offset { x: 78.0 })
}
