// Notices an image that shows the sample twice, because it was jolted partway through the exposure.
// The reference is first taken out of the frame, so features that really come in pairs cancel out.

import ./detail { Band, Pyramid, samples_in, significance }
import ./geometry { Offset, Shift }
import ./plane { Area, Plane, add_scaled, common_mask }
import ./scenery
import ./search

// Which of two images has a twin that the other lacks.
pub type Doubled = frame | reference | neither

// How far away a twin is looked for, in camera pixels. A nearer one is too like a change of focus.
const nearest = 7
const farthest = 42

// The faintest twin that can count, as a part of the first image.
const min_strength = 0.05

// Compares a frame with the reference, which it fits at `offset` in band `level`. `contrast` is
// how strong recent frames' detail has been. Without it, only a twin that's plain to see counts.
pub fn which_is_doubled(
  frame: Pyramid,
  reference: Pyramid,
  level: Int,
  offset: Offset,
  contrast: F64?,
) -> Doubled {
  quick = quickest_level(reference, level, is_plain: contrast is none)
  (seen, known) = (frame.bands[quick], reference.bands[quick])
  rest = Rest.of(seen, known, offset)

  // A twin in the reference leaves a hollow here, which is a negative echo.
  if rest.echo.abs() < min_strength * rest.light_in_place { return :neither }
  if rest.has_twin(contrast) { return :frame }
  is_in_reference = Rest.of(known, seen, offset.times(-1.0)).has_twin(contrast.map(it => 1.0 / it))
  if is_in_reference { :reference } else { :neither }
}

// The second band shows a twin as well as the finest, in a quarter of the time, unless it's small.
// Even then a twin that has to be plain needs it, since the finest is too noisy.
fn quickest_level(reference: Pyramid, level: Int, is_plain: Bool) -> Int {
  second = reference.bands.get(1) else return level
  is_large = min(second.plane.width, second.plane.height) >= 2 * farthest
  if (is_large or is_plain) and second.detail.is_clear() { max(level, 1) } else { level }
}

// What's left of an image once an original is taken out of it.
data Rest {
  plane: Plane,
  original: Plane,
  cell: Int,

  // How bright the image was where the original fitted it, as a part of the original.
  light_in_place: F64,

  // Roughly how much of the original is left at the shift that stands out most, and that shift.
  echo: F64,
  echo_at: Shift,
}

fn Rest.of(image: Band, original: Band, offset: Offset) -> Rest {
  cell = original.detail.cell
  in_cells = offset.times(1.0 / F64(cell))
  shift = in_cells.rounded()
  area = original.plane.overlap(shift)

  // Each is moved half of the last fraction of a cell, so that both are distorted alike.
  half = in_cells.minus(Offset.of(shift)).times(0.5)
  var known = nudged(original.plane, area, half.times(-1.0))
  var plane = nudged(image.plane, area.moved(shift), half)
  if common_mask(original.plane, area, image.plane, area.moved(shift)) is some(common) {
    known.hide(common.squares(3))
    plane.hide(common.squares(3))
  }

  best_fit = product(plane, known) / product(known, known)
  add_scaled(known.values, F32(-best_fit), edit plane.values)

  // Noise in the original makes the best fit too faint.
  light_in_place = best_fit / original.detail.signal_share()
  (echo_at, echo) = strongest_echo(plane, known, nearest.ceil_div(cell), farthest.ceil_div(cell))
  Rest { plane, original: known, cell, light_in_place, echo, echo_at }
}

// Returns whether this holds another copy of the original. `contrast` is how strong the image's
// detail would be if it were whole.
fn Rest.has_twin(self, contrast: F64?) -> Bool {
  // A spot that has just appeared is a twin of its neighbor, but that explains little of the rest.
  // So a twin has to be plain to see, unless there's light missing for it to account for. Only a
  // little seems to be missing if both images were jolted, in different directions.
  light = contrast.map(whole => @light_in_place / whole.sqrt()) else 1.0
  strength = if light < 0.8 { min_strength } else { 0.2 }
  score = if light < 0.8 { 0.25 } else if light < 0.93 { 0.45 } else { 0.7 }

  // The echo is rough, so it only saves a closer look at what's far too faint.
  if @echo < strength * @light_in_place / 2.0 { return false }

  twin = search.climb(@plane, @original, [@echo_at]).first() else return false
  light_in_twin = twin.score * (product(@plane, @plane) / product(@original, @original)).sqrt()
  twin.score >= score
    and light_in_twin >= strength * @light_in_place
    and twin.score * samples_in(@original.overlap(twin.cell)).sqrt() >= significance
    and max(twin.top.x.abs(), twin.top.y.abs()) * F64(@cell) >= F64(nearest)
    and (contrast is not none or @is_widespread(twin))
}

// In a small view, a spot or two that appear may be all that there is to match. The fewer spots a
// twin has, the better they have to fit.
fn Rest.is_widespread(self, twin: search.Peak) -> Bool {
  scenery.tiles_that_match(@plane, @original, twin.cell) * min(1.0, twin.score).powi(2) >= 2.5
}

// Returns an area as it is a small part of a cell away, less its outermost cells.
simd fn nudged(plane: Plane, area: Area, by: Offset) -> Plane {
  var out = Plane.new(area.width - 2, area.height - 2)
  (across, down) = (F32(by.x / 2.0), F32(by.y / 2.0))
  for y in 0..out.height {
    (above, below) = (plane.row_in(area, y), plane.row_in(area, y + 2))
    row = plane.row_in(area, y + 1)
    edit line = out.row(y)
    for x in 0..line.size {
      line[x] = row[x + 1] + across * (row[x + 2] - row[x]) + down * (below[x + 1] - above[x + 1])
    }
  }

  out
}

fn product(a: Plane, b: Plane) -> F64 {
  var sum = 0.0
  for y in 0..a.height { sum += search.row_products(a.row(y), b.row(y))[0] }
  sum
}

// About this many, however large the band is.
const tiles = 128

// Trying every shift on the whole band would take many times as long as aligning it. So only the
// strongest cell of each tile votes, by what lies around it. Returns the shift that stands out most
// from `least` to `reach` cells away, and about how much of `known` there is at it.
fn strongest_echo(rest: Plane, known: Plane, least: Int, reach: Int) -> (Shift, F64) {
  side = 2 * reach + 1
  var votes = Plane.new(side, side), energies = Plane.new(side, side)
  tile = known.values.size.ceil_div(tiles).isqrt()
  for top in 0..known.height by tile {
    for left in 0..known.width by tile {
      (width, height) = (min(tile, known.width - left), min(tile, known.height - top))
      (x, y) = strongest_cell(known, Area { left, top, width, height })
      vote(rest, Shift { x: reach - x, y: reach - y }, known.row(y)[x], edit votes, edit energies)
    }
  }

  // A long shift takes some voters out of view, and mustn't lose for that.
  whole = energies.row(reach)[reach].sqrt()
  for at, energy in energies.values {
    if energy > 0.0 { votes.values[at] /= energy.sqrt() * whole }
  }

  (first, end) = (reach - least + 1, reach + least)
  for y in first..end { votes.row(y)[first..end].fill(0) }
  (x, y) = strongest_cell(votes, votes.whole())
  (Shift { x: x - reach, y: y - reach }, F64(votes.row(y)[x]))
}

// Adds the part of `rest` that lands on the votes when it's moved by `shift`.
simd fn vote(rest: Plane, shift: Shift, weight: F32, edit votes: Plane, edit energies: Plane) {
  (first, end) = (max(0, shift.x), min(votes.width, rest.width + shift.x))
  for y in max(0, shift.y)..min(votes.height, rest.height + shift.y) {
    values = rest.row(y - shift.y)[first - shift.x..end - shift.x]
    add_scaled(values, weight, edit votes.row(y)[first..end])
    for edit energy in energies.row(y)[first..end] { energy += weight * weight }
  }
}

// Returns the column and row of the value in an area that's furthest from zero.
fn strongest_cell(plane: Plane, area: Area) -> (Int, Int) {
  var best = (area.left, area.top), strongest = F32(0)
  for y in 0..area.height {
    for x, value in plane.row_in(area, y) {
      if value.abs() > strongest {
        (best, strongest) = ((area.left + x, area.top + y), value.abs())
      }
    }
  }

  best
}
