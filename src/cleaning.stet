// Removes the marks that a camera leaves on a frame. They stay put while the sample moves, so they
// would pull every shift toward zero. Only alignment uses a cleaned frame.

import math
import ./plane { Plane }

// Returns the frame without specks or stripes, and without its outermost pixels.
pub fn clean(pixels: [u16], width: Int) -> Plane {
  var plane = despeckled(pixels, width)
  remove_stripes(edit plane)
  plane
}

// Replaces each pixel that's far from the median of the nine around it. The others are kept,
// since in a faint frame a median would lose most of the photons.
fn despeckled(pixels: [u16], width: Int) -> Plane {
  var plane = Plane.new(width - 2, pixels.size / width - 2)
  var medians = List.filled(plane.width, u16(0))
  limit = speck_limit(pixels, width)
  for y in 0..plane.height {
    find_medians(pixels[y * width..(y + 3) * width], edit medians)
    replace_specks(inner_row(pixels, width, y), medians, limit, edit plane.row(y))
  }

  plane
}

fn inner_row(pixels: [u16], width: Int, y: Int) -> [u16] {
  pixels[(y + 1) * width + 1..(y + 2) * width - 1]
}

// Returns how far from its median a pixel may be, which is about five times the noise. It's taken
// from a percentile of some rows, so that the specks themselves can't raise it.
fn speck_limit(pixels: [u16], width: Int) -> F32 {
  rows = pixels.size / width - 2
  var medians = List.filled(width - 2, u16(0)), distances = List<Int>()
  for y in 0..rows by rows / 16 {
    find_medians(pixels[y * width..(y + 3) * width], edit medians)
    for x, pixel in inner_row(pixels, width, y) { distances.push((Int(pixel) - medians[x]).abs()) }
  }

  distances.sort_by_int(distance => distance)
  F32(3 * (distances[distances.size * 9 / 10] + 1))
}

// Finds the median of each 3 by 3 block in three rows.
simd fn find_medians(rows: [u16], edit medians: [u16]) {
  require rows.size == 3 * (medians.size + 2)

  width = medians.size + 2
  (top, middle, bottom) = (rows[..width], rows[width..2 * width], rows[2 * width..])
  for x in 0..medians.size {
    a = in_order(top[x], middle[x], bottom[x])
    b = in_order(top[x + 1], middle[x + 1], bottom[x + 1])
    c = in_order(top[x + 2], middle[x + 2], bottom[x + 2])
    medians[x] = median(max(a.0, max(b.0, c.0)), median(a.1, b.1, c.1), min(a.2, min(b.2, c.2)))
  }
}

inline fn in_order(a: u16, b: u16, c: u16) -> (u16, u16, u16) {
  (min(a, min(b, c)), median(a, b, c), max(a, max(b, c)))
}

inline fn median(a: u16, b: u16, c: u16) -> u16 { max(min(a, b), min(max(a, b), c)) }

simd fn replace_specks(pixels: [u16], medians: [u16], limit: F32, edit out: [F32]) {
  require pixels.size == out.size, medians.size == out.size

  for x in 0..out.size {
    (pixel, usual) = (F32(pixels[x]), F32(medians[x]))
    out[x] = if (pixel - usual).abs() > limit { usual } else { pixel }
  }
}

// Subtracts each row's mean and each column's, since a camera gives every one its own offset.
simd fn remove_stripes(edit plane: Plane) {
  var columns = List.filled(plane.width, F32(0))
  for y in 0..plane.height {
    edit row = plane.row(y)
    mean = math.sum(row) / F32(row.size)
    for edit value in row { value -= mean }
    add_scaled(row, 1.0, edit columns)
  }

  for y in 0..plane.height {
    add_scaled(columns, -1.0 / F32(plane.height), edit plane.row(y))
  }
}

inline fn add_scaled(values: [F32], scale: F32, edit out: [F32]) {
  require values.size == out.size

  for x in 0..out.size { out[x] += scale * values[x] }
}
