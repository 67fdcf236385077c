// Notices a frame that was dropped or is saturated. A camera may still write a counter in it.

import ./stuck

// Says that the working pixels all read the same, but for 16 at most.
pub spec fn is_uniform(pixels: [u16], usable: [Bool]) -> Bool {
  any level: u16 { others(pixels, usable, level, pixels.size) <= 16 }
}

// Counts the working pixels before `end` that don't read `level`.
spec fn others(pixels: [u16], usable: [Bool], level: u16, end: Int) -> Int {
  range_list(0, end).count(at => usable[at] and pixels[at] != level)
}

const max_others = 16

// It stops once too many differ, which in most frames is within the first row.
pub fn was_dropped(pixels: [u16], usable: [Bool]) -> Bool {
  require pixels.size == usable.size
  claim result == is_uniform(pixels, usable)

  var tallies = List.filled(65_536, 0), commonest = u16(0), working = 0
  for at, pixel in pixels {
    invariant tallies.size == 65_536 and working - tallies[commonest] <= max_others
    invariant every level: u16 {
      working - tallies[level] == others(pixels, usable, level, at)
        and tallies[level] <= tallies[commonest]
    }

    if not usable[at] { continue }
    tallies[pixel] += 1
    working += 1
    if tallies[pixel] > tallies[commonest] { commonest = pixel }
    if working - tallies[commonest] > max_others { return false }
  }

  true
}

pub proof fn judged_alike(a: [u16], b: [u16], usable: [Bool]) {
  require stuck.read_alike(a, b, usable)
  claim is_uniform(a, usable) == is_uniform(b, usable)
}
