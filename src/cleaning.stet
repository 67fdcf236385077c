// Removes the marks that a camera leaves on a frame. They stay put while the sample moves, so they
// would pull every shift toward zero. Only alignment uses a cleaned frame.

import math
import ./detail { Pyramid }
import ./plane { Plane }

pub data Cleaned {
  plane: Plane,

  // What cleaning has left behind could pass for noise with this variance. It only matters if the
  // stripes were far stronger than the noise, since a median then mixes them into what it repairs.
  residue: F64,
}

pub fn Cleaned.pyramid(self) -> Pyramid { Pyramid.of(@plane, @residue) }

// Returns the frame without specks or stripes, and without its outermost pixels.
pub fn clean(take pixels: List<u16>, width: Int) -> Cleaned {
  limit = speck_limit(pixels, width)
  var flattened = pixels
  for y in 0..flattened.size / width {
    flatten_clumps(edit flattened[y * width..(y + 1) * width], 1, limit)
  }

  flatten_clumps(edit flattened, width, limit)
  var plane = despeckled(flattened, width, limit)
  remove_stripes(edit plane)
  Cleaned { plane, residue: (F64(limit) / 8.0).powi(2) }
}

// A wider patch of stuck pixels has to be on the caller's list.
const max_clump = 4

// A clump stands this many times higher than the steps within it and beside it. Optics can't draw
// an edge so sharp, so even a small bead doesn't.
const clump_steepness = 8

// Levels the clumps that are too large for a median to remove. It looks along rows if `step` is 1,
// and along columns if it's the frame's width.
fn flatten_clumps(edit pixels: [u16], step: Int, limit: Int) {
  for at in 2 * step..pixels.size - 2 * step {
    if (Int(pixels[at]) - pixels[at - step]).abs() > limit {
      flatten_clump_at(edit pixels, at, step, limit)
    }
  }
}

fn flatten_clump_at(edit pixels: [u16], start: Int, step: Int, limit: Int) {
  (first, before) = (Int(pixels[start]), Int(pixels[start - step]))
  tolerance = ((first - before).abs() - limit) / clump_steepness
  if (before - pixels[start - 2 * step]).abs() > tolerance { return }

  for size in 1..=max_clump {
    end = start + size * step
    beyond = pixels.get(end + step) else return
    after = Int(pixels[end])
    if (after - first).abs() <= tolerance { continue }
    if (after - before).abs() <= tolerance and (after - beyond).abs() <= tolerance {
      for i in 0..size { pixels[start + i * step] = u16((before + after) / 2) }
    }

    return
  }
}

// Replaces each pixel that's far from the median of the nine around it. The others are kept,
// since in a faint frame a median would lose most of the photons.
fn despeckled(pixels: [u16], width: Int, limit: Int) -> Plane {
  var plane = Plane.new(width - 2, pixels.size / width - 2)
  var medians = List.filled(plane.width, u16(0))
  for y in 0..plane.height {
    find_medians(pixels[y * width..(y + 3) * width], edit medians)
    replace_specks(inner_row(pixels, width, y), medians, F32(limit), edit plane.row(y))
  }

  plane
}

fn inner_row(pixels: [u16], width: Int, y: Int) -> [u16] {
  pixels[(y + 1) * width + 1..(y + 2) * width - 1]
}

// Returns how far from its median a pixel may be, which is about five times the noise. It's taken
// from a percentile of some rows, so that the specks themselves can't raise it.
fn speck_limit(pixels: [u16], width: Int) -> Int {
  rows = pixels.size / width - 2
  var medians = List.filled(width - 2, u16(0)), distances = List<Int>()
  for y in 0..rows by rows / 16 {
    find_medians(pixels[y * width..(y + 3) * width], edit medians)
    for x, pixel in inner_row(pixels, width, y) { distances.push((Int(pixel) - medians[x]).abs()) }
  }

  distances.sort_by_int(distance => distance)
  3 * (distances[distances.size * 9 / 10] + 1)
}

// Finds the median of each 3 by 3 block in three rows.
simd fn find_medians(rows: [u16], edit medians: [u16]) {
  require rows.size == 3 * (medians.size + 2)

  width = medians.size + 2
  (top, middle, bottom) = (rows[..width], rows[width..2 * width], rows[2 * width..])
  for x in 0..medians.size {
    a = in_order(top[x], middle[x], bottom[x])
    b = in_order(top[x + 1], middle[x + 1], bottom[x + 1])
    c = in_order(top[x + 2], middle[x + 2], bottom[x + 2])
    medians[x] = median(max(a.0, max(b.0, c.0)), median(a.1, b.1, c.1), min(a.2, min(b.2, c.2)))
  }
}

inline fn in_order(a: u16, b: u16, c: u16) -> (u16, u16, u16) {
  (min(a, min(b, c)), median(a, b, c), max(a, max(b, c)))
}

inline fn median(a: u16, b: u16, c: u16) -> u16 { max(min(a, b), min(max(a, b), c)) }

simd fn replace_specks(pixels: [u16], medians: [u16], limit: F32, edit out: [F32]) {
  require pixels.size == out.size, medians.size == out.size

  for x in 0..out.size {
    (pixel, usual) = (F32(pixels[x]), F32(medians[x]))
    out[x] = if (pixel - usual).abs() > limit { usual } else { pixel }
  }
}

// Subtracts each row's mean and each column's, since a camera gives every one its own offset.
simd fn remove_stripes(edit plane: Plane) {
  var columns = List.filled(plane.width, F32(0))
  for y in 0..plane.height {
    edit row = plane.row(y)
    mean = math.sum(row) / F32(row.size)
    for edit value in row { value -= mean }
    add_scaled(row, 1.0, edit columns)
  }

  for y in 0..plane.height {
    add_scaled(columns, -1.0 / F32(plane.height), edit plane.row(y))
  }
}

inline fn add_scaled(values: [F32], scale: F32, edit out: [F32]) {
  require values.size == out.size

  for x in 0..out.size { out[x] += scale * values[x] }
}
