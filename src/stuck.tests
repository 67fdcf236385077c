import random

const width = 12
const height = 9

fn usable_except(is_stuck: fn(Int, Int) -> Bool) -> List<Bool> {
  List.filled_by(width * height, at => not is_stuck(at % width, at / width))
}

test "a slope is restored under a stuck row, a stuck column and a block" {
  slope = List.filled_by(width * height, at => u16(100 + 7 * (at % width) + 30 * (at / width)))
  usable = usable_except((x, y) => x == 2 or y == 7 or (5 <= x < 10 and 1 <= y < 5))
  damaged = List.filled_by(slope.size, at => if usable[at] { slope[at] } else { 65_535 })
  expect Repairs.new(width, usable).apply(damaged) == slope
}

test "a photon beside a stuck block isn't drawn across it" {
  usable = usable_except((x, y) => 4 <= x < 7 and 3 <= y < 6)
  photon = each(0..width * height)
  pixels = List.filled_by(usable.size, at => u16(if at == photon and usable[at] { 900 } else { 0 }))
  expect Repairs.new(width, usable).apply(pixels) == pixels
}

test "one working pixel fills the frame" {
  usable = usable_except((x, y) => (x, y) != (4, 3))
  pixels = usable.map(works => if works { u16(9) } else { 500 })
  expect Repairs.new(width, usable).apply(pixels).all(pixel => pixel == 9)
}

test "a camera with no working pixel sees nothing" {
  usable = usable_except((_, _) => true)
  pixels = List.filled_by(usable.size, at => u16(at))
  expect Repairs.new(width, usable).apply(pixels).all(pixel => pixel == 0)
}

type Percent = Int where 0 <= it <= 100

test "stuck readings make no difference, and the others are kept" (seed: u8, stuck: Percent) {
  var rng = random.new(seed)
  usable = List.filled_by(width * height, _ => rng.below(100) >= stuck)
  pixels = usable.map(_ => u16(rng.below(65_536)))
  other = List.filled_by(pixels.size, at => if usable[at] { pixels[at] } else { ~pixels[at] })
  repairs = Repairs.new(width, usable)
  repaired = repairs.apply(pixels)
  expect repaired == repairs.apply(other)
  for at, pixel in pixels {
    if usable[at] { expect repaired[at] == pixel }
  }
}
