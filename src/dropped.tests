import random

test "a frame was dropped if up to 16 working pixels differ, wherever they are" (seed: u8) {
  var rng = random.new(seed), places = List.filled_by(100, at => at)
  rng.shuffle(edit places)
  (level, odd) = (u16(each(0, 100, 65_535)), each(0, 1, 16, 17))
  var pixels = List.filled(100, level), works = List.filled(100, true)
  for at in places[..odd + 20] { pixels[at] = u16(1 + rng.below(3)) }
  for at in places[odd..odd + 20] { works[at] = false }
  expect was_dropped(pixels, works) == (odd <= 16)
}
