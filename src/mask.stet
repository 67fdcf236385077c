// Says which pixels of a plane show the sample. The others are hidden, and nothing is judged by
// them.

import ./plane { Area }

// It holds 1 for a pixel that's shown, and 0 for one that's hidden.
pub data Mask { width: Int, height: Int, values: List<u8> }

pub fn Mask.new(width: Int, height: Int) -> Mask {
  Mask { width, height, values: List.filled(width * height, u8(1)) }
}

pub fn Mask.of(width: Int, shown: [Bool]) -> Mask {
  Mask { width, height: shown.size / width, values: shown.map(it => if it { u8(1) } else { 0 }) }
}

pub fn Mask.row(self, y: Int) -> edit [u8] { @values[y * @width..(y + 1) * @width] }

pub fn Mask.row_in(self, area: Area, y: Int) -> edit [u8] {
  start = (area.top + y) * @width + area.left
  @values[start..start + area.width]
}

pub fn Mask.shown(self) -> Int { count_shown(@values) }

pub simd fn count_shown(values: [u8]) -> Int {
  var count = 0
  for value in values { count +%= value }
  count
}

// Also hides what `other` does in an area of this mask's size.
pub fn Mask.hide_as(edit self, other: Mask, area: Area) {
  for y in 0..@height { keep_common(other.row_in(area, y), edit @row(y)) }
}

simd fn keep_common(values: [u8], edit out: [u8]) {
  require values.size == out.size

  for x in 0..out.size { out[x] &= values[x] }
}

// Shows each 2 by 2 block that's wholly shown.
pub simd fn Mask.halved(self) -> Mask {
  var half = Mask.new(@width / 2, @height / 2)
  for y in 0..half.height {
    (upper, lower) = (@row(2 * y)[..2 * half.width], @row(2 * y + 1)[..2 * half.width])
    edit out = half.row(y)
    for x in 0..out.size {
      out[x] = upper[2 * x] & upper[2 * x + 1] & lower[2 * x] & lower[2 * x + 1]
    }
  }

  half
}

// Shows each square of `side` pixels that's wholly shown, by its first pixel.
pub fn Mask.squares(self, side: Int) -> Mask {
  var out = Mask.new(@width - side + 1, @height - side + 1)
  var line = List.filled(out.width, u8(1))
  for y in 0..@height {
    if not @row(y).has(0) { continue }
    line.fill(1)
    for right in 0..side { keep_common(@row(y)[right..right + out.width], edit line) }
    for top in max(0, y - side + 1)..min(y + 1, out.height) { keep_common(line, edit out.row(top)) }
  }

  out
}
