// A grayscale image of floats, and the filters that alignment is built from.

import math
import ./geometry { Shift }
import ./mask { Mask, count_shown }

// Without a mask, every pixel is shown.
pub data Plane { width: Int, height: Int, values: List<F32>, mask: Mask? = none }

// A rectangle of a plane.
pub data Area { left: Int, top: Int, width: Int, height: Int }

pub fn Area.size(self) -> Int { @width * @height }

pub fn Area.moved(self, shift: Shift) -> Area {
  Area { ..self, left: @left + shift.x, top: @top + shift.y }
}

pub fn Plane.new(width: Int, height: Int) -> Plane {
  Plane { width, height, values: List.filled(width * height, F32(0)) }
}

pub fn Plane.whole(self) -> Area { Area { left: 0, top: 0, width: @width, height: @height } }

pub fn Plane.row(self, y: Int) -> edit [F32] { @values[y * @width..(y + 1) * @width] }

// Returns row `y` of an area, counted from the area's top.
pub fn Plane.row_in(self, area: Area, y: Int) -> edit [F32] {
  start = (area.top + y) * @width + area.left
  @values[start..start + area.width]
}

// Returns the part of this plane that's still in view after the sample moves by `shift`.
pub fn Plane.overlap(self, shift: Shift) -> Area {
  Area {
    left: max(0, -shift.x),
    top: max(0, -shift.y),
    width: max(0, @width - shift.x.abs()),
    height: max(0, @height - shift.y.abs()),
  }
}

pub fn Plane.has_gaps(self) -> Bool { @mask is not none }

pub fn Plane.shows(self, area: Area) -> Bool {
  shown = @mask else return true
  for y in 0..area.height {
    if shown.row_in(area, y).has(0) { return false }
  }

  true
}

// Returns the part of the plane that's shown, from 0 to 1.
pub fn Plane.shown_share(self) -> F64 {
  if @mask is some(shown) { F64(shown.shown()) / F64(@values.size) } else { 1.0 }
}

// Returns a copy of two areas of one size, in which each hides what either of them does.
pub fn in_common(a: Plane, a_area: Area, b: Plane, b_area: Area) -> (Plane, Plane) {
  var first = a.pixels_in(a_area), second = b.pixels_in(b_area)
  if common_mask(a, a_area, b, b_area) is some(common) {
    first.hide(common)
    second.hide(common)
  }

  (first, second)
}

// Returns what two areas of one size both show, or none if neither plane has a mask.
pub fn common_mask(a: Plane, a_area: Area, b: Plane, b_area: Area) -> Mask? {
  if not a.has_gaps() and not b.has_gaps() { return none }

  var common = Mask.new(a_area.width, a_area.height)
  if a.mask is some(shown) { common.hide_as(shown, a_area) }
  if b.mask is some(shown) { common.hide_as(shown, b_area) }
  common
}

fn Plane.pixels_in(self, area: Area) -> Plane {
  var values = List<F32>()
  values.reserve(area.size())
  for y in 0..area.height { values.extend(@row_in(area, y)) }
  Plane { width: area.width, height: area.height, values }
}

// Gives the plane a mask, and sets the pixels that it hides to zero.
pub fn Plane.hide(edit self, take shown: Mask) {
  weigh_by(shown.values, edit @values)
  @mask = shown
}

simd fn weigh_by(weights: [u8], edit values: [F32]) {
  require weights.size == values.size

  for x in 0..values.size { values[x] *= F32(weights[x]) }
}

// Hides pixels as `hide` does, and subtracts the mean of what's left of each row and each column.
// That removes stripes, such as those that a mean over the hidden pixels has drawn.
pub simd fn Plane.hide_and_level(edit self, take shown: Mask) {
  var columns = List.filled(@width, F32(0)), counts = List.filled(@width, F32(0))
  for y in 0..@height {
    edit row = @row(y)
    weights = shown.row(y)
    weigh_by(weights, edit row)
    mean = math.sum(row) / F32(max(1, count_shown(weights)))
    for x in 0..row.size {
      row[x] -= mean * F32(weights[x])
      columns[x] += row[x]
      counts[x] += F32(weights[x])
    }
  }

  for x in 0..columns.size { columns[x] /= max(1.0, counts[x]) }
  for y in 0..@height {
    edit row = @row(y)
    weights = shown.row(y)
    for x in 0..row.size { row[x] -= columns[x] * F32(weights[x]) }
  }

  @mask = shown
}

// Averages each 2 by 2 block. An odd row or column at the end is dropped.
pub fn Plane.halved(self) -> Plane {
  var half = Plane.new(@width / 2, @height / 2)
  for y in 0..half.height { halve_rows(@row(2 * y), @row(2 * y + 1), edit half.row(y)) }
  half.mask = @mask.map(shown => shown.halved())
  half
}

simd fn halve_rows(upper: [F32], lower: [F32], edit out: [F32]) {
  require upper.size >= 2 * out.size, lower.size >= 2 * out.size

  for x in 0..out.size {
    out[x] = 0.25 * (upper[2 * x] + upper[2 * x + 1] + lower[2 * x] + lower[2 * x + 1])
  }
}

// Filters along both axes. The result has only the pixels that all of the taps reach, since
// padding would draw a border that's in the same place in every frame, and would match itself.
pub fn Plane.filtered<n>(self, taps: [F32; n]) -> Plane {
  var out = Plane.new(@width - n + 1, @height - n + 1), line = List.filled(@width, F32(0))
  for y in 0..out.height {
    weigh(@values[y * @width..], @width, taps, edit line)
    weigh(line, 1, taps, edit out.row(y))
  }

  out
}

// This many sums stay in registers while all of the taps are added to them.
const block = 32

// Sets each item of `out` to a weighted sum of values that are `step` apart.
simd fn weigh<n>(values: [F32], step: Int, taps: [F32; n], edit out: [F32]) {
  var at = 0
  while at + block <= out.size {
    var sums = [F32(0); block]
    for k in 0..n {
      source = values[k * step + at..k * step + at + block]
      for x in 0..block { sums[x] += taps[k] * source[x] }
    }

    out[at..at + block].copy_from(sums)
    at += block
  }

  for x in at..out.size {
    var sum = F32(0)
    for k in 0..n { sum += taps[k] * values[k * step + x] }
    out[x] = sum
  }
}

pub inline fn add_scaled(values: [F32], scale: F32, edit out: [F32]) {
  require values.size == out.size

  for x in 0..out.size { out[x] += scale * values[x] }
}

const lanes = 16

// Adds up several series at once, for each index below `size`. Floats are added in the order
// written, so each lane has sums of its own to let the loop be vectorized.
pub inline fn lane_sums<n>(size: Int, terms: fn(Int) -> [F32; n]) -> [F32; n] {
  var partial = [[F32(0); lanes]; n], at = 0
  while at + lanes <= size {
    for lane in 0..lanes {
      values = terms(at + lane)
      for i in 0..n { partial[i][lane] += values[i] }
    }

    at += lanes
  }

  // Adding these in one long chain would take a short row longer than all the rest.
  var sums = [F32(0); n], last = [F32(0); n]
  for rest in at..size {
    values = terms(rest)
    for i in 0..n { last[i] += values[i] }
  }

  for i in 0..n {
    var half = [F32(0); 8], quarter = [F32(0); 4]
    for lane in 0..8 { half[lane] = partial[i][lane] + partial[i][lane + 8] }
    for lane in 0..4 { quarter[lane] = half[lane] + half[lane + 4] }
    sums[i] = (quarter[0] + quarter[2]) + (quarter[1] + quarter[3]) + last[i]
  }

  sums
}
