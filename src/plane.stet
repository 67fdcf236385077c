// A grayscale image of floats, and the filters that alignment is built from.

import ./geometry { Shift }

pub data Plane { width: Int, height: Int, values: List<F32> }

// A rectangle of a plane.
pub data Area { left: Int, top: Int, width: Int, height: Int }

pub fn Area.size(self) -> Int { @width * @height }

pub fn Area.moved(self, shift: Shift) -> Area {
  Area { ..self, left: @left + shift.x, top: @top + shift.y }
}

pub fn Plane.new(width: Int, height: Int) -> Plane {
  Plane { width, height, values: List.filled(width * height, F32(0)) }
}

pub fn Plane.whole(self) -> Area { Area { left: 0, top: 0, width: @width, height: @height } }

pub fn Plane.row(self, y: Int) -> edit [F32] { @values[y * @width..(y + 1) * @width] }

// Returns row `y` of an area, counted from the area's top.
pub fn Plane.row_in(self, area: Area, y: Int) -> edit [F32] {
  start = (area.top + y) * @width + area.left
  @values[start..start + area.width]
}

// Returns the part of this plane that's still in view after the sample moves by `shift`.
pub fn Plane.overlap(self, shift: Shift) -> Area {
  Area {
    left: max(0, -shift.x),
    top: max(0, -shift.y),
    width: max(0, @width - shift.x.abs()),
    height: max(0, @height - shift.y.abs()),
  }
}

// Averages each 2 by 2 block. An odd row or column at the end is dropped.
pub fn Plane.halved(self) -> Plane {
  var half = Plane.new(@width / 2, @height / 2)
  for y in 0..half.height { halve_rows(@row(2 * y), @row(2 * y + 1), edit half.row(y)) }
  half
}

simd fn halve_rows(upper: [F32], lower: [F32], edit out: [F32]) {
  require upper.size >= 2 * out.size, lower.size >= 2 * out.size

  for x in 0..out.size {
    out[x] = 0.25 * (upper[2 * x] + upper[2 * x + 1] + lower[2 * x] + lower[2 * x + 1])
  }
}

// Filters along both axes. The result has only the pixels that all of the taps reach, since
// padding would draw a border that's in the same place in every frame, and would match itself.
pub fn Plane.filtered<n>(self, taps: [F32; n]) -> Plane {
  var out = Plane.new(@width - n + 1, @height - n + 1), line = List.filled(@width, F32(0))
  for y in 0..out.height {
    weigh(@values[y * @width..], @width, taps, edit line)
    weigh(line, 1, taps, edit out.row(y))
  }

  out
}

// This many sums stay in registers while all of the taps are added to them.
const block = 32

// Sets each item of `out` to a weighted sum of values that are `step` apart.
simd fn weigh<n>(values: [F32], step: Int, taps: [F32; n], edit out: [F32]) {
  var at = 0
  while at + block <= out.size {
    var sums = [F32(0); block]
    for k in 0..n {
      source = values[k * step + at..k * step + at + block]
      for x in 0..block { sums[x] += taps[k] * source[x] }
    }

    out[at..at + block].copy_from(sums)
    at += block
  }

  for x in at..out.size {
    var sum = F32(0)
    for k in 0..n { sum += taps[k] * values[k * step + x] }
    out[x] = sum
  }
}

pub inline fn add_scaled(values: [F32], scale: F32, edit out: [F32]) {
  require values.size == out.size

  for x in 0..out.size { out[x] += scale * values[x] }
}

const lanes = 16

// Adds up several series at once, for each index below `size`. Floats are added in the order
// written, so each lane has sums of its own to let the loop be vectorized.
pub inline fn lane_sums<n>(size: Int, terms: fn(Int) -> [F32; n]) -> [F32; n] {
  var partial = [[F32(0); lanes]; n], at = 0
  while at + lanes <= size {
    for lane in 0..lanes {
      values = terms(at + lane)
      for i in 0..n { partial[i][lane] += values[i] }
    }

    at += lanes
  }

  var sums = [F32(0); n]
  for i in 0..n {
    for lane in 0..lanes { sums[i] += partial[i][lane] }
  }

  for rest in at..size {
    values = terms(rest)
    for i in 0..n { sums[i] += values[i] }
  }

  sums
}
