// Finds the median of the nine pixels around each one, which is what a camera's flaws stand out
// from.

import ./level { Level }

// Returns the pixels that the medians of rows `y` to `y + 2` belong to.
pub fn inner_row<T: Level>(pixels: [T], width: Int, y: Int) -> [T] {
  pixels[(y + 1) * width + 1..(y + 2) * width - 1]
}

// Finds the median of each 3 by 3 block in three rows.
pub simd fn find_medians<T: Level>(rows: [T], edit medians: [T]) {
  require rows.size == 3 * (medians.size + 2)

  width = medians.size + 2
  (top, middle, bottom) = (rows[..width], rows[width..2 * width], rows[2 * width..])
  for x in 0..medians.size {
    a = in_order(top[x], middle[x], bottom[x])
    b = in_order(top[x + 1], middle[x + 1], bottom[x + 1])
    c = in_order(top[x + 2], middle[x + 2], bottom[x + 2])
    medians[x] = median(max(a.0, max(b.0, c.0)), median(a.1, b.1, c.1), min(a.2, min(b.2, c.2)))
  }
}

inline fn in_order<T: Level>(a: T, b: T, c: T) -> (T, T, T) {
  (min(a, min(b, c)), median(a, b, c), max(a, max(b, c)))
}

inline fn median<T: Level>(a: T, b: T, c: T) -> T { max(min(a, b), min(max(a, b), c)) }
