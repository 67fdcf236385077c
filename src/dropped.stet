// Notices a frame that was dropped or is saturated. A camera may still write a counter in it.

// Says that the working pixels all read the same, but for 16 at most.
pub spec fn is_uniform(pixels: [u16], usable: [Bool]) -> Bool {
  any level: u16 { others(pixels, usable, level, pixels.size) <= 16 }
}

// Counts the working pixels before `end` that don't read `level`.
spec fn others(pixels: [u16], usable: [Bool], level: u16, end: Int) -> Int {
  range_list(0, end).count(at => usable[at] and pixels[at] != level)
}
