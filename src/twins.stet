// Notices an image that shows the sample twice, because it was jolted partway through the exposure.
// The reference is first taken out of the frame, so features that really come in pairs cancel out.

import ./detail { Band, Pyramid, samples_in, significance }
import ./geometry { Offset, Shift }
import ./plane { Area, Plane, add_scaled, common_mask }
import ./scenery
import ./search { Peak }

// Which of two images has a twin that the other lacks.
pub type Doubled = frame | reference | neither

// How far away a twin is looked for, in camera pixels. A nearer one is too like a change of focus.
const nearest = 7
const farthest = 42

// The faintest twin that can count, as a part of the first image.
const min_strength = 0.05

// What it takes to believe in a twin: how strong it is, and how well it fits what's left. A spot
// that has just appeared is a twin of its neighbor, but that explains little of the rest. So a twin
// has to be plain to see, unless there's light missing for it to account for.
table Standard         | strength: F64 | score: F64 {
  much_light_missing   | min_strength  | 0.25
  little_light_missing | 0.2           | 0.45
  plain_to_see         | 0.2           | 0.7
}

// The part of the light that's in place is under these if much is missing, or a little. Only a
// little seems to be missing if both images were jolted, in different directions.
const much_missing_below = 0.8
const little_missing_below = 0.93

// Compares a frame with the reference, which it fits at `offset` in band `level`. `contrast` is
// how strong recent frames' detail has been, which tells whether light is missing.
pub fn which_is_doubled(
  frame: Pyramid,
  reference: Pyramid,
  level: Int,
  offset: Offset,
  contrast: F64,
) -> Doubled {
  // The second band shows a twin as well as the finest, in a quarter of the time, unless it's
  // small.
  quick = if has_large_second_band(reference) { past_finest(reference, level) } else { level }
  (seen, known) = (frame.bands[quick], reference.bands[quick])
  compare(
    seen,
    known,
    offset,
    rest => rest.has_twin(contrast),
    rest => rest.has_twin(1.0 / contrast),
  )
}

// Does the same for features that may have blinked or bleached, so that missing light is no
// evidence.
pub fn which_is_plainly_doubled(
  frame: Pyramid,
  reference: Pyramid,
  level: Int,
  offset: Offset,
) -> Doubled {
  // The finest band is too noisy for a twin to be plain in it.
  smooth = past_finest(reference, level)
  (seen, known) = (frame.bands[smooth], reference.bands[smooth])
  compare(seen, known, offset, rest => rest.has_plain_twin(), rest => rest.has_plain_twin())
}

fn has_large_second_band(reference: Pyramid) -> Bool {
  reference.bands.get(1) is some(band) and min(band.plane.width, band.plane.height) >= 2 * farthest
}

// Returns `level`, but takes the second band in place of the finest if that's clear.
fn past_finest(reference: Pyramid, level: Int) -> Int {
  if reference.bands.get(1) is some(band) and band.detail.is_clear() {
    max(level, 1)
  } else {
    level
  }
}

// Takes each image out of the other, and asks whether what's left of it holds a twin.
fn compare(
  seen: Band,
  known: Band,
  offset: Offset,
  frame_has_twin: fn(Rest) -> Bool,
  reference_has_twin: fn(Rest) -> Bool,
) -> Doubled {
  rest = Rest.of(seen, known, offset)

  // A twin in the reference leaves a hollow here, which is a negative echo.
  if rest.echo.abs() < min_strength * rest.light_in_place { return :neither }
  if frame_has_twin(rest) { return :frame }
  if reference_has_twin(Rest.of(known, seen, offset.times(-1.0))) { :reference } else { :neither }
}

// What's left of an image once an original is taken out of it.
data Rest {
  plane: Plane,
  original: Plane,
  cell: Int,

  // How bright the image was where the original fitted it, as a part of the original.
  light_in_place: F64,

  // Roughly how much of the original is left at the shift that stands out most, and that shift.
  echo: F64,
  echo_at: Shift,
}

fn Rest.of(image: Band, original: Band, offset: Offset) -> Rest {
  cell = original.detail.cell
  in_cells = offset.in_cells(cell)
  shift = in_cells.rounded()
  area = original.plane.overlap(shift)

  // Each is moved half of the last fraction of a cell, so that both are distorted alike.
  half = in_cells.minus(Offset.of(shift)).times(0.5)
  var known = nudged(original.plane, area, half.times(-1.0))
  var plane = nudged(image.plane, area.moved(shift), half)
  if common_mask(original.plane, area, image.plane, area.moved(shift)) is some(common) {
    known.hide(common.squares(3))
    plane.hide(common.squares(3))
  }

  best_fit = product(plane, known) / product(known, known)
  add_scaled(known.values, F32(-best_fit), edit plane.values)

  // Noise in the original makes the best fit too faint.
  light_in_place = best_fit / original.detail.signal_share()
  (echo_at, echo) = strongest_echo(plane, known, nearest.ceil_div(cell), farthest.ceil_div(cell))
  Rest { plane, original: known, cell, light_in_place, echo, echo_at }
}

// Returns whether this holds another copy of the original. `contrast` is how strong the image's
// detail would be if it were whole.
fn Rest.has_twin(self, contrast: F64) -> Bool {
  light = @light_in_place / contrast.sqrt()
  standard = if light < much_missing_below {
    Standard.much_light_missing
  } else if light < little_missing_below {
    Standard.little_light_missing
  } else {
    Standard.plain_to_see
  }

  @find_twin(standard) is not none
}

fn Rest.has_plain_twin(self) -> Bool {
  @find_twin(:plain_to_see) is some(twin) and @is_widespread(twin)
}

// The echo is rough, so it only saves a closer look at what's this many times too faint.
const echo_error = 2.0

fn Rest.find_twin(self, standard: Standard) -> Peak? {
  least_light = standard.strength * @light_in_place
  if @echo < least_light / echo_error { return none }

  twin = try search.climb(@plane, @original, [@echo_at]).first()
  light_in_twin = twin.score * (product(@plane, @plane) / product(@original, @original)).sqrt()
  is_twin = twin.score >= standard.score
    and light_in_twin >= least_light
    and twin.score * samples_in(@original.overlap(twin.cell)).sqrt() >= significance
    and twin.top.in_pixels(@cell).longest_side() >= F64(nearest)
  if is_twin { twin } else { none }
}

// A twin that fits perfectly has to fill this many tiles, which is more than one spot does.
const min_twin_tiles = 2.5

// In a small view, a spot or two that appear may be all that there is to match. The fewer spots a
// twin has, the better they have to fit.
fn Rest.is_widespread(self, twin: Peak) -> Bool {
  filled = scenery.tiles_that_match(@plane, @original, twin.cell)
  filled * min(1.0, twin.score).powi(2) >= min_twin_tiles
}

// Returns an area as it is a small part of a cell away, less its outermost cells.
simd fn nudged(plane: Plane, area: Area, by: Offset) -> Plane {
  var out = Plane.new(area.width - 2, area.height - 2)
  (across, down) = (F32(by.x / 2.0), F32(by.y / 2.0))
  for y in 0..out.height {
    (above, below) = (plane.row_in(area, y), plane.row_in(area, y + 2))
    row = plane.row_in(area, y + 1)
    edit line = out.row(y)
    for x in 0..line.size {
      line[x] = row[x + 1] + across * (row[x + 2] - row[x]) + down * (below[x + 1] - above[x + 1])
    }
  }

  out
}

fn product(a: Plane, b: Plane) -> F64 {
  var sum = 0.0
  for y in 0..a.height { sum += search.row_products(a.row(y), b.row(y))[0] }
  sum
}

// About this many, however large the band is.
const tiles = 128

// Trying every shift on the whole band would take many times as long as aligning it. So only the
// strongest cell of each tile votes, by what lies around it. Returns the shift that stands out most
// from `least` to `reach` cells away, and about how much of `known` there is at it.
fn strongest_echo(rest: Plane, known: Plane, least: Int, reach: Int) -> (Shift, F64) {
  side = 2 * reach + 1
  var votes = Plane.new(side, side), energies = Plane.new(side, side)
  tile = known.values.size.ceil_div(tiles).isqrt()
  for top in 0..known.height by tile {
    for left in 0..known.width by tile {
      (width, height) = (min(tile, known.width - left), min(tile, known.height - top))
      (x, y) = strongest_cell(known, Area { left, top, width, height })
      vote(rest, Shift { x: reach - x, y: reach - y }, known.row(y)[x], edit votes, edit energies)
    }
  }

  // A long shift takes some voters out of view, and mustn't lose for that.
  whole = energies.row(reach)[reach].sqrt()
  for at, energy in energies.values {
    if energy > 0.0 { votes.values[at] /= energy.sqrt() * whole }
  }

  (first, end) = (reach - least + 1, reach + least)
  for y in first..end { votes.row(y)[first..end].fill(0) }
  (x, y) = strongest_cell(votes, votes.whole())
  (Shift { x: x - reach, y: y - reach }, F64(votes.row(y)[x]))
}

// Adds the part of `rest` that lands on the votes when it's moved by `shift`.
simd fn vote(rest: Plane, shift: Shift, weight: F32, edit votes: Plane, edit energies: Plane) {
  (first, end) = (max(0, shift.x), min(votes.width, rest.width + shift.x))
  for y in max(0, shift.y)..min(votes.height, rest.height + shift.y) {
    values = rest.row(y - shift.y)[first - shift.x..end - shift.x]
    add_scaled(values, weight, edit votes.row(y)[first..end])
    for edit energy in energies.row(y)[first..end] { energy += weight * weight }
  }
}

// Returns the column and row of the value in an area that's furthest from zero.
fn strongest_cell(plane: Plane, area: Area) -> (Int, Int) {
  var best = (area.left, area.top), strongest = F32(0)
  for y in 0..area.height {
    for x, value in plane.row_in(area, y) {
      if value.abs() > strongest {
        (best, strongest) = ((area.left + x, area.top + y), value.abs())
      }
    }
  }

  best
}
