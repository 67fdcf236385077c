// Removes the marks that a camera leaves on a frame. They stay put while the sample moves, so they
// would pull every shift toward zero. Only alignment uses a cleaned frame.

import math
import ./detail { Filling, Pyramid }
import ./level { Level }
import ./plane { Plane, add_scaled }

pub data Cleaned {
  plane: Plane,

  // What cleaning has left behind could pass for noise with this variance. It only matters if the
  // stripes were far stronger than the noise, since a median then mixes them into what it repairs.
  residue: F64,

  // The same, for where a median has smoothed the sample's own light. That only shows as the finest
  // detail. It grows with the light, so in other bands it would lose a sample for being brighter.
  fine_residue: F64,

  // About how many counts a photon reads, if single ones stand out from the dark, and otherwise 1.
  photon: Int,
  filling: Filling = Filling {},
}

pub fn Cleaned.pyramid(self) -> Pyramid {
  Pyramid.of(@plane, @filling, @residue, @fine_residue, @photon)
}

// Returns the frame without stray pixels or stripes, and without its outermost pixels. If any
// pixels have been filled in, `works` says which haven't. Marks are found in whole counts, since
// a camera reads nothing finer, but the other pixels aren't rounded.
pub fn clean<T: Level>(take pixels: List<T>, width: Int, works: [Bool] = []) -> Cleaned {
  Grain { limit, background_limit, photon, has_many_strays } = Grain.of(pixels, width, works)
  var flattened = pixels
  for y in 0..flattened.size / width {
    flatten_clumps(edit flattened[y * width..(y + 1) * width], 1, limit)
  }

  flatten_clumps(edit flattened, width, limit)
  if has_many_strays { thin_out_strays(edit flattened, width, limit) }
  var plane = without_strays(flattened, width, limit)
  remove_stripes(edit plane)
  Cleaned { plane, residue: residue_of(background_limit), fine_residue: residue_of(limit), photon }
}

fn residue_of(limit: Int) -> F64 { (F64(limit) / 8.0).powi(2) }

// A wider patch of stuck pixels has to be on the caller's list.
const max_clump = 4

// A clump stands this many times higher than the steps within it and beside it. Optics can't draw
// an edge so sharp, so even a small bead doesn't.
const clump_steepness = 8

// Levels the clumps that are too large for a median to remove. It looks along rows if `step` is 1,
// and along columns if it's the frame's width.
fn flatten_clumps<T: Level>(edit pixels: [T], step: Int, limit: Int) {
  if T.per_count == 1 {
    for at in step..pixels.size { flatten_clumps_beside(edit pixels, at, step, limit) }
    return
  }

  // Rounding corrected readings one at a time is slow, and most runs have no edge to look for.
  for start in step..pixels.size by scanned_at_once {
    end = min(start + scanned_at_once, pixels.size)
    steepest = largest_difference(pixels[start..end], pixels[start - step..end - step])
    if steepest <= limit * T.per_count { continue }
    for at in start..end { flatten_clumps_beside(edit pixels, at, step, limit) }
  }
}

inline fn flatten_clumps_beside<T: Level>(edit pixels: [T], at: Int, step: Int, limit: Int) {
  if (pixels[at].counts() - pixels[at - step].counts()).abs() > limit {
    // A clump at the edge of the frame can only be seen from its other side.
    flatten_clump_at(edit pixels, at, step, limit)
    flatten_clump_at(edit pixels, at - step, -step, limit)
  }
}

const scanned_at_once = 64

simd fn largest_difference<T: Level>(a: [T], b: [T]) -> Int {
  require a.size == b.size

  // No two levels are far enough apart to wrap.
  var largest = i32(0)
  for x in 0..a.size {
    (one, other) = (i32(a[x].steps()), i32(b[x].steps()))
    largest = max(largest, max(one, other) -% min(one, other))
  }

  largest
}

fn flatten_clump_at<T: Level>(edit pixels: [T], start: Int, step: Int, limit: Int) {
  earlier = (pixels.get(start - 2 * step) else return).counts()
  (first, before) = (pixels[start].counts(), pixels[start - step].counts())
  excess = (first - before).abs() - limit
  tolerance = excess / clump_steepness
  if excess <= 0 or (before - earlier).abs() > tolerance { return }

  var is_level = true
  for size in 1..=max_clump {
    // Past the edge of the frame, ground that's too far back to be another clump stands in.
    (end, back) = (start + size * step, start - (max_clump + 1) * step)
    after = (pixels.get(end) else pixels[back]).counts()
    beyond = (pixels.get(end + step) else pixels[back - step]).counts()
    if (after - before).abs() <= tolerance and (after - beyond).abs() <= tolerance {
      is_stuck = is_level
        or are_cliffs(
          Edge { ground: earlier, foot: before, top: first, inner: pixels[start + step].counts() },
          Edge {
            ground: beyond,
            foot: after,
            top: pixels[end - step].counts(),
            inner: pixels[end - 2 * step].counts(),
          },
          limit,
        )
      if not is_stuck { return }

      // A middle one of the four, so that a photon beside the clump isn't spread across it. An
      // average could be half a photon, which only some gains can hold.
      ground = [earlier, before, after, beyond].sorted()[1]
      for i in 0..size { pixels[start + i * step] = T.of_steps(ground * T.per_count) }
      return
    }

    if pixels.get(end) is none { return }
    if (after - first).abs() > tolerance { is_level = false }
  }
}

// Four pixels in a line, from the ground into a clump. The step is from `foot` to `top`.
data Edge { ground: Int, foot: Int, top: Int, inner: Int }

// Returns whether both edges of a clump are too sudden for optics.
fn are_cliffs(first: Edge, last: Edge, limit: Int) -> Bool {
  // Noise can hide the slope at a bead's foot, so we assume one if the clump is shaped like a bead.
  least_slope = if first.keeps_rising() and last.keeps_rising() { limit / 3 } else { 0 }
  first.is_cliff(least_slope, limit) and last.is_cliff(least_slope, limit)
}

fn Edge.keeps_rising(self) -> Bool { @foot < @top < @inner }

// A clump that isn't level could be a small bead, so its edges have to be steeper still.
const cliff_steepness = 12

// A bead's flank rises from flat ground too, but then `inner` is many times higher again.
fn Edge.is_cliff(self, least_slope: Int, limit: Int) -> Bool {
  (slope, rise) = (max(least_slope, (@foot - @ground).abs()), (@top - @foot).abs())
  (cliff_steepness * slope + limit) * max(rise, (@inner - @foot).abs()) < rise * rise
}

// Where stray pixels are common, a few meet by chance and outvote a median, and what's left of them
// looks like a bead. This first takes away those that lie on flat ground, as a bead's top doesn't.
fn thin_out_strays<T: Level>(edit pixels: [T], width: Int, limit: Int) {
  var medians = List.filled(width - 2, T.of_steps(0))
  for y in 0..pixels.size / width - 2 {
    find_medians(pixels[y * width..(y + 3) * width], edit medians)
    for x, usual in medians {
      at = (y + 1) * width + x + 1
      if pixels[at].counts() - usual.counts() <= limit { continue }
      corners = [at - width - 1, at - width + 1, at + width - 1, at + width + 1]
      if corners.all(corner => usual.counts() - pixels[corner].counts() <= limit) {
        pixels[at] = usual
      }
    }
  }
}

// Replaces each stray pixel, which is one that's far from the median of the nine around it. The
// others are kept, since in a faint frame a median would lose most of the photons.
fn without_strays<T: Level>(pixels: [T], width: Int, limit: Int) -> Plane {
  var plane = Plane.new(width - 2, pixels.size / width - 2)
  var medians = List.filled(plane.width, T.of_steps(0))
  for y in 0..plane.height {
    find_medians(pixels[y * width..(y + 3) * width], edit medians)
    replace_strays(inner_row(pixels, width, y), medians, F32(limit), edit plane.row(y))
  }

  plane
}

fn inner_row<T: Level>(pixels: [T], width: Int, y: Int) -> [T] {
  pixels[(y + 1) * width + 1..(y + 2) * width - 1]
}

// How a frame's pixels scatter about their medians. It's measured afresh, since we aren't told the
// camera's gain.
data Grain {
  // How far from its median a pixel may be. That's about five times the noise of the frame as a
  // whole, and two or three photons at least, if there's enough light to tell them by.
  limit: Int,

  // What the limit would be if the sample's own light didn't raise it.
  background_limit: Int,
  photon: Int,

  // Whether more than one pixel in fifty is beyond the limit.
  has_many_strays: Bool,
}

fn Grain.of<T: Level>(pixels: [T], width: Int, works: [Bool] = []) -> Grain {
  // It's a percentile, so that the stray pixels themselves can't raise it.
  distances = sorted_distances(pixels, width, works)
  spread = distances[distances.size * 9 / 10]

  // A camera that counts photons reads in steps of its gain.
  step = distances.first_where(distance => 0 < distance <= spread) else 1

  // In a dark frame the spread is only the camera's own noise, and the dips show the light's.
  dips = find_dips(pixels, width, 3 * spread)
  by_chance = if spread == 0 { 0 } else { chance_dips + pixels.size / pixels_per_chance_dip }
  depths = largest_first(dips.map(dip => dip.depth))
  deep_dip = depths.get(max(by_chance, dips.size / 3)) else 0
  shallow_dip = depths.get(max(by_chance, dips.size * 3 / 4)) else 0
  limit = 3 * max(spread + step, deep_dip)

  // Dips deepen as a sample brightens, and this allows for that.
  gain = largest_first(dips.map(dip => dip.gain())).get(max(by_chance, dips.size / 3)) else 0
  background_limit = 3 * max(spread + step, gain)

  // A photon errs low, so that no gain asks more of a sample than one count per photon does. The
  // dips already do, unless the camera has no noise.
  reading = min(shallow_dip, gain)
  estimate = if spread == 0 { reading * 3 / 4 } else { reading }

  // If photons make the spread, only the deepest dips are seen, and they're two or three photons.
  photon = if estimate > 2 * spread + step { estimate } else { 1 }
  Grain {
    limit,
    background_limit,
    photon,
    has_many_strays: distances[distances.size * 49 / 50] > limit,
  }
}

fn largest_first(take values: List<Int>) -> List<Int> {
  var sorted = values
  sorted.sort_by_int(value => -value)
  sorted
}

// Returns how far the working pixels of some rows are from their medians, least first.
fn sorted_distances<T: Level>(pixels: [T], width: Int, works: [Bool]) -> List<Int> {
  rows = pixels.size / width - 2
  var medians = List.filled(width - 2, T.of_steps(0)), distances = List<Int>()
  for first in 0..rows / 16 {
    for y in first..rows by rows / 16 {
      find_medians(pixels[y * width..(y + 3) * width], edit medians)
      for x, pixel in inner_row(pixels, width, y) {
        if works.is_empty() or works[(y + 1) * width + x + 1] {
          distances.push((pixel.counts() - medians[x].counts()).abs())
        }
      }
    }

    if distances.size >= 8 * width { break }
  }

  // A camera with no working pixel has no noise.
  if distances.is_empty() { return [0] }
  distances.sort_by_int(distance => distance)
  distances
}

// Stuck pixels can surround a working one by chance, so a few dips show nothing. That matters when
// a sample can hide in the camera's noise, and has no dips of its own to outnumber them.
const chance_dips = 5
const pixels_per_chance_dip = 200_000

const enough_dips = 500

// A row is taken in runs of this many pixels, and the lowest median in each counts as dark.
const run_size = 32

// A pixel that's `depth` below its neighbors, where they're `light` above the dark.
data Dip { depth: Int, light: Int }

// Returns roughly what a photon reads. The variance of light is its level times that.
fn Dip.gain(self) -> Int { @depth * min(@depth, @light) / @light }

// Returns the pixels that dip below their neighbors where the sample shines. One bright pixel could
// be a photon or be stuck, but only photons leave gaps in a patch of light. `noise` is how far the
// camera's own noise reaches.
fn find_dips<T: Level>(pixels: [T], width: Int, noise: Int) -> List<Dip> {
  var medians = List.filled(width - 2, T.of_steps(0)), dips = List<Dip>()
  dead_below = low_reading(pixels) - noise

  // Each pass takes every 16th row, so that stopping early still covers the whole view.
  for first in 0..16 {
    for y in first..pixels.size / width - 2 by 16 {
      rows = pixels[y * width..(y + 3) * width]
      find_medians(rows, edit medians)
      add_dips(rows, medians, noise, dead_below, edit dips)
    }

    if dips.size >= enough_dips { break }
  }

  dips
}

// Returns a reading that about a tenth of the pixels are below.
fn low_reading<T: Level>(pixels: [T]) -> Int {
  step = pixels.size / 1000
  List.filled_by(1000, i => pixels[i * step + i % step].counts()).sorted()[100]
}

// Adds the dips in the middle one of three rows.
fn add_dips<T: Level>(rows: [T], medians: [T], noise: Int, dead_below: Int, edit dips: List<Dip>) {
  width = medians.size + 2
  for start in 0..medians.size by run_size {
    run = medians[start..min(start + run_size, medians.size)]
    (dark, brightest) = extremes(run)
    if brightest - dark <= noise { continue }

    for i, usual in run {
      (at, light) = (width + 1 + start + i, usual.counts() - dark)
      if light <= noise or rows[at].counts() < dead_below { continue }

      // The gap between two stuck lines is only a dip in one direction.
      (across, down) = (max(rows[at - 1], rows[at + 1]), max(rows[at - width], rows[at + width]))
      depth = min(usual, min(across, down)).counts() - rows[at].counts()

      // A clump's dead pixels can make the darkest median, and the ground isn't lit for that.
      ground = max(dark, dead_below)
      if depth > 0 and not is_in_clump(rows[width..2 * width], at - width, ground, noise) {
        dips.push(Dip { depth, light })
      }
    }
  }
}

// Returns whether a pixel is one of a few bright ones with darkness on both sides. They may be
// stuck at different levels, and then the lowest isn't a gap between photons.
fn is_in_clump<T: Level>(row: [T], x: Int, dark: Int, noise: Int) -> Bool {
  lit_above = dark + max(noise, (row[x].counts() - dark) / clump_steepness)
  var left = x, right = x + 1
  while left > 0 and row[left - 1].counts() > lit_above and right - left <= max_clump { left -= 1 }
  while right < row.size and row[right].counts() > lit_above and right - left <= max_clump {
    right += 1
  }

  row[x].counts() > lit_above and right - left <= max_clump
}

simd fn extremes<T: Level>(values: [T]) -> (Int, Int) {
  var least = values[0], greatest = values[0]
  for value in values {
    (least, greatest) = (min(least, value), max(greatest, value))
  }

  (least.counts(), greatest.counts())
}

// Finds the median of each 3 by 3 block in three rows.
simd fn find_medians<T: Level>(rows: [T], edit medians: [T]) {
  require rows.size == 3 * (medians.size + 2)

  width = medians.size + 2
  (top, middle, bottom) = (rows[..width], rows[width..2 * width], rows[2 * width..])
  for x in 0..medians.size {
    a = in_order(top[x], middle[x], bottom[x])
    b = in_order(top[x + 1], middle[x + 1], bottom[x + 1])
    c = in_order(top[x + 2], middle[x + 2], bottom[x + 2])
    medians[x] = median(max(a.0, max(b.0, c.0)), median(a.1, b.1, c.1), min(a.2, min(b.2, c.2)))
  }
}

inline fn in_order<T: Level>(a: T, b: T, c: T) -> (T, T, T) {
  (min(a, min(b, c)), median(a, b, c), max(a, max(b, c)))
}

inline fn median<T: Level>(a: T, b: T, c: T) -> T { max(min(a, b), min(max(a, b), c)) }

simd fn replace_strays<T: Level>(pixels: [T], medians: [T], limit: F32, edit out: [F32]) {
  require pixels.size == out.size, medians.size == out.size

  for x in 0..out.size {
    (pixel, usual) = (F32(pixels[x]) / F32(T.per_count), F32(medians[x]) / F32(T.per_count))
    out[x] = if (pixel - usual).abs() > limit + 0.5 { usual } else { pixel }
  }
}

// Subtracts each row's mean and each column's, since a camera gives every one its own offset.
pub simd fn remove_stripes(edit plane: Plane) {
  var columns = List.filled(plane.width, F32(0))
  for y in 0..plane.height {
    edit row = plane.row(y)
    mean = math.sum(row) / F32(row.size)
    for edit value in row { value -= mean }
    add_scaled(row, 1.0, edit columns)
  }

  for y in 0..plane.height {
    add_scaled(columns, -1.0 / F32(plane.height), edit plane.row(y))
  }
}
