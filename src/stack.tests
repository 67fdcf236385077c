import math
import random

const width = 67
const height = 64
const all_work = List.filled(width * height, true)

fn flat(level: u16) -> List<u16> { List.filled(width * height, level) }

test "the edges are as bright as the middle" {
  var stack = Stack.new(width, height, all_work)
  stack.add(0, flat(65_535), Shift {})
  stack.add(1, flat(65_535), Shift { x: 5, y: -3 })
  picture = stack.picture()
  expect picture.mean.all(value => value == 65_535.0)
  expect picture.counts[0] == 1 and picture.counts[3 * width] == 2
  expect picture.counts[3 * width + 61] == 2 and picture.counts[3 * width + 62] == 1
  expect picture.drift.map(point => (point.frame, point.shift.x)) == [(0, 0), (1, 5)]
}

test "a pixel that only a stuck one has seen has no value until the sample moves" {
  var works = copy all_work
  works[10] = false
  var stack = Stack.new(width, height, works)
  stack.add(0, flat(100), Shift {})
  expect stack.picture().mean[10].is_nan() and stack.picture().counts[10] == 0
  stack.add(1, flat(300), Shift { x: 1 })
  expect stack.picture().mean[9..12] == [100.0, 300.0, 200.0]
}

type Offset = Int where -70 <= it <= 70
type Moves = List<(Offset, Offset)> where it.size <= 5

test "a picture matches a plain list of each pixel's readings" (seed: u8, moves: Moves) {
  var rng = random.new(seed)
  works = List.filled_by(width * height, _ => rng.chance(0.9))
  var stack = Stack.new(width, height, works)
  var readings = List.filled(width * height, List<Int>())
  for frame, (right, down) in moves {
    pixels = List.filled_by(width * height, _ => u16(rng.below(65_536)))
    stack.add(frame, pixels, Shift { x: right, y: down })
    for at, pixel in pixels {
      (x, y) = (at % width - right, at / width - down)
      if works[at] and 0 <= x < width and 0 <= y < height { readings[y * width + x].push(pixel) }
    }
  }

  picture = stack.picture()
  for at, seen in readings {
    expect picture.counts[at] == seen.size
    expect picture.mean[at].bits() == F32(F64(seen.sum()) / F64(seen.size)).bits()
  }
}

// Levels are often at the ends of their ranges, where large readings of each sign nearly cancel.
test "with a calibration, it's the mean of their corrected readings" (seed: u8, moves: Moves) {
  var rng = random.new(seed)
  works = List.filled_by(width * height, _ => rng.chance(0.9))
  dark = works.map(_ => (3.0 * rng.float() - 1.0).clamp(0.0, 1.0) * 65_535.0)
  sensitivity = works.map(_ => (2.0).pow(8.0 * rng.float() - 5.0).clamp(0.25, 4.0))
  known = Calibration(width, height, dark, sensitivity, [])
  var stack = Stack.new(width, height, works, Frozen.of(known))
  var readings = List.filled(width * height, List<F64>())
  for frame, (right, down) in moves {
    pixels = works.map(_ => u16(rng.between(-30_000, 95_000).clamp(0, 65_535)))
    stack.add(frame, pixels, Shift { x: right, y: down })
    for at, pixel in pixels {
      (x, y) = (at % width - right, at / width - down)
      if works[at] and 0 <= x < width and 0 <= y < height {
        readings[y * width + x].push((F64(pixel) - dark[at]) / sensitivity[at])
      }
    }
  }

  picture = stack.picture()
  for at, seen in readings {
    expect picture.counts[at] == seen.size
    (mean, truth) = (F64(picture.mean[at]), math.sum(seen) / F64(seen.size))
    expect if seen.is_empty() {
      mean.is_nan()
    } else {
      (mean - truth).abs() <= 0.001 + 1e-7 * truth.abs()
    }
  }
}
