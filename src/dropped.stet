// Notices a frame that was dropped or is saturated. A camera may still write a counter in it.

import ./stuck

// Says that the working pixels all read the same, but for 16 at most.
pub spec fn is_uniform(pixels: [u16], works: [Bool]) -> Bool {
  any level: u16 { others(pixels, works, level, pixels.size) <= 16 }
}

// Counts the working pixels before `end` that don't read `level`.
spec fn others(pixels: [u16], works: [Bool], level: u16, end: Int) -> Int {
  range_list(0, end).count(at => works[at] and pixels[at] != level)
}

const max_others = 16

// It stops once too many differ, which in most frames is within the first row.
pub fn was_dropped(pixels: [u16], works: [Bool]) -> Bool {
  require pixels.size == works.size
  claim result == is_uniform(pixels, works)

  var tallies = List.filled(65_536, 0), commonest = u16(0), counted = 0
  for at, pixel in pixels {
    invariant tallies.size == 65_536 and counted - tallies[commonest] <= max_others
    invariant every level: u16 {
      counted - tallies[level] == others(pixels, works, level, at)
        and tallies[level] <= tallies[commonest]
    }

    if not works[at] { continue }
    tallies[pixel] += 1
    counted += 1
    if tallies[pixel] > tallies[commonest] { commonest = pixel }
    if counted - tallies[commonest] > max_others { return false }
  }

  true
}

pub proof fn judged_alike(a: [u16], b: [u16], works: [Bool]) {
  require stuck.read_alike(a, b, works)
  claim is_uniform(a, works) == is_uniform(b, works)
}
