// Measures a frame's noise, and what one photon reads in it.

import ./clumps { is_in_clump }
import ./level { Level }
import ./medians { find_medians, inner_row }

// How a frame's pixels scatter about their medians. It's measured afresh, since we aren't told the
// camera's gain.
pub data Grain {
  // How far from its median a pixel may be. That's about five times the noise of the frame as a
  // whole, and two or three photons at least, if there's enough light to tell them by.
  limit: Int,

  // What the limit would be if the sample's own light didn't raise it.
  background_limit: Int,
  photon: Int,

  // Whether more than one pixel in fifty is beyond the limit.
  has_many_strays: Bool,
}

// Stuck pixels can surround a working one by chance, so a few dips show nothing. That matters when
// a sample can hide in the camera's noise, and has no dips of its own to outnumber them.
const chance_dips = 5
const pixels_per_chance_dip = 200_000

pub fn Grain.of<T: Level>(pixels: [T], width: Int, works: [Bool] = []) -> Grain {
  // It's a percentile, so that the stray pixels themselves can't raise it.
  distances = sorted_distances(pixels, width, works)
  spread = distances[distances.size * 9 / 10]

  // A camera that counts photons reads in steps of its gain.
  step = distances.first_where(distance => 0 < distance <= spread) else 1

  // In a dark frame the spread is only the camera's own noise, and the dips show the light's.
  dips = find_dips(pixels, width, 3 * spread)
  by_chance = if spread == 0 { 0 } else { chance_dips + pixels.size / pixels_per_chance_dip }
  depths = largest_first(dips.map(dip => dip.depth))
  deep_dip = depths.get(max(by_chance, dips.size / 3)) else 0
  shallow_dip = depths.get(max(by_chance, dips.size * 3 / 4)) else 0
  limit = 3 * max(spread + step, deep_dip)

  // Dips deepen as a sample brightens, and this allows for that.
  gain = largest_first(dips.map(dip => dip.gain())).get(max(by_chance, dips.size / 3)) else 0
  background_limit = 3 * max(spread + step, gain)

  // A photon errs low, so that no gain asks more of a sample than one count per photon does. The
  // dips already do, unless the camera has no noise.
  reading = min(shallow_dip, gain)
  estimate = if spread == 0 { reading * 3 / 4 } else { reading }

  // If photons make the spread, only the deepest dips are seen, and they're two or three photons.
  photon = if estimate > 2 * spread + step { estimate } else { 1 }
  Grain {
    limit,
    background_limit,
    photon,
    has_many_strays: distances[distances.size * 49 / 50] > limit,
  }
}

fn largest_first(take values: List<Int>) -> List<Int> {
  var sorted = values
  sorted.sort_by_int(value => -value)
  sorted
}

// Returns how far the working pixels of some rows are from their medians, least first.
fn sorted_distances<T: Level>(pixels: [T], width: Int, works: [Bool]) -> List<Int> {
  rows = pixels.size / width - 2
  var medians = List.filled(width - 2, T.of_steps(0)), distances = List<Int>()
  for first in 0..rows / 16 {
    for y in first..rows by rows / 16 {
      find_medians(pixels[y * width..(y + 3) * width], edit medians)
      for x, pixel in inner_row(pixels, width, y) {
        if works.is_empty() or works[(y + 1) * width + x + 1] {
          distances.push((pixel.counts() - medians[x].counts()).abs())
        }
      }
    }

    if distances.size >= 8 * width { break }
  }

  // A camera with no working pixel has no noise.
  if distances.is_empty() { return [0] }
  distances.sort_by_int(distance => distance)
  distances
}

const enough_dips = 500

// A row is taken in runs of this many pixels, and the lowest median in each counts as dark.
const run_size = 32

// A pixel that's `depth` below its neighbors, where they're `light` above the dark.
data Dip { depth: Int, light: Int }

// Returns roughly what a photon reads. The variance of light is its level times that.
fn Dip.gain(self) -> Int { @depth * min(@depth, @light) / @light }

// Returns the pixels that dip below their neighbors where the sample shines. One bright pixel could
// be a photon or be stuck, but only photons leave gaps in a patch of light. `noise` is how far the
// camera's own noise reaches.
fn find_dips<T: Level>(pixels: [T], width: Int, noise: Int) -> List<Dip> {
  var medians = List.filled(width - 2, T.of_steps(0)), dips = List<Dip>()
  dead_below = low_reading(pixels) - noise

  // Each pass takes every 16th row, so that stopping early still covers the whole view.
  for first in 0..16 {
    for y in first..pixels.size / width - 2 by 16 {
      rows = pixels[y * width..(y + 3) * width]
      find_medians(rows, edit medians)
      add_dips(rows, medians, noise, dead_below, edit dips)
    }

    if dips.size >= enough_dips { break }
  }

  dips
}

// Returns a reading that about a tenth of the pixels are below.
fn low_reading<T: Level>(pixels: [T]) -> Int {
  step = pixels.size / 1000
  List.filled_by(1000, i => pixels[i * step + i % step].counts()).sorted()[100]
}

// Adds the dips in the middle one of three rows.
fn add_dips<T: Level>(rows: [T], medians: [T], noise: Int, dead_below: Int, edit dips: List<Dip>) {
  width = medians.size + 2
  for start in 0..medians.size by run_size {
    run = medians[start..min(start + run_size, medians.size)]
    (dark, brightest) = extremes(run)
    if brightest - dark <= noise { continue }

    for i, usual in run {
      (at, light) = (width + 1 + start + i, usual.counts() - dark)
      if light <= noise or rows[at].counts() < dead_below { continue }

      // The gap between two stuck lines is only a dip in one direction.
      (across, down) = (max(rows[at - 1], rows[at + 1]), max(rows[at - width], rows[at + width]))
      depth = min(usual, min(across, down)).counts() - rows[at].counts()

      // A clump's dead pixels can make the darkest median, and the ground isn't lit for that.
      ground = max(dark, dead_below)
      if depth > 0 and not is_in_clump(rows[width..2 * width], at - width, ground, noise) {
        dips.push(Dip { depth, light })
      }
    }
  }
}

simd fn extremes<T: Level>(values: [T]) -> (Int, Int) {
  var least = values[0], greatest = values[0]
  for value in values {
    (least, greatest) = (min(least, value), max(greatest, value))
  }

  (least.counts(), greatest.counts())
}
