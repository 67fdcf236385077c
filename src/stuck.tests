import random

const width = 12
const height = 9

fn all_work_except(is_stuck: fn(Int, Int) -> Bool) -> List<Bool> {
  List.filled_by(width * height, at => not is_stuck(at % width, at / width))
}

test "a slope is restored under a stuck row, a stuck column and a block" {
  slope = List.filled_by(width * height, at => u16(100 + 7 * (at % width) + 30 * (at / width)))
  works = all_work_except((x, y) => x == 2 or y == 7 or (5 <= x < 10 and 1 <= y < 5))
  damaged = List.filled_by(slope.size, at => if works[at] { slope[at] } else { 65_535 })
  expect Repairs.new(width, works).apply(damaged) == slope
}

test "a photon beside a stuck block isn't drawn across it" {
  works = all_work_except((x, y) => 4 <= x < 7 and 3 <= y < 6)
  photon = each(0..width * height)
  pixels = List.filled_by(works.size, at => u16(if at == photon and works[at] { 900 } else { 0 }))
  expect Repairs.new(width, works).apply(pixels) == pixels
}

test "one working pixel fills the frame" {
  works = all_work_except((x, y) => (x, y) != (4, 3))
  pixels = works.map(pixel_works => if pixel_works { u16(9) } else { 500 })
  expect Repairs.new(width, works).apply(pixels).all(pixel => pixel == 9)
}

test "a camera with no working pixel sees nothing" {
  works = all_work_except((_, _) => true)
  pixels = List.filled_by(works.size, at => u16(at))
  expect Repairs.new(width, works).apply(pixels).all(pixel => pixel == 0)
}

type Percent = Int where 0 <= it <= 100

test "stuck readings make no difference, and the others are kept" (seed: u8, stuck: Percent) {
  var rng = random.new(seed)
  works = List.filled_by(width * height, _ => rng.below(100) >= stuck)
  pixels = works.map(_ => u16(rng.below(65_536)))
  other = List.filled_by(pixels.size, at => if works[at] { pixels[at] } else { ~pixels[at] })
  repairs = Repairs.new(width, works)
  repaired = repairs.apply(pixels)
  expect repaired == repairs.apply(other)
  for at, pixel in pixels {
    if works[at] { expect repaired[at] == pixel }
  }
}
