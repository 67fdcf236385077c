// Removes small patches of stuck pixels. Their edges are too steep for optics, which tells them
// from beads.

import ./level { Level }

// A wider patch of stuck pixels has to be on the caller's list.
const max_clump = 4

// A clump stands this many times higher than the steps within it and beside it. Optics can't draw
// an edge so sharp, so even a small bead doesn't.
const clump_steepness = 8

// Levels the clumps that are too large for a median to remove. It looks along rows if `step` is 1,
// and along columns if it's the frame's width.
pub fn flatten_clumps<T: Level>(edit pixels: [T], step: Int, limit: Int) {
  if T.per_count == 1 {
    for at in step..pixels.size { flatten_clumps_beside(edit pixels, at, step, limit) }
    return
  }

  // Rounding corrected readings one at a time is slow, and most runs have no edge to look for.
  for start in step..pixels.size by scanned_at_once {
    end = min(start + scanned_at_once, pixels.size)
    steepest = largest_difference(pixels[start..end], pixels[start - step..end - step])
    if steepest <= limit * T.per_count { continue }
    for at in start..end { flatten_clumps_beside(edit pixels, at, step, limit) }
  }
}

inline fn flatten_clumps_beside<T: Level>(edit pixels: [T], at: Int, step: Int, limit: Int) {
  if (pixels[at].counts() - pixels[at - step].counts()).abs() > limit {
    // A clump at the edge of the frame can only be seen from its other side.
    flatten_clump_at(edit pixels, at, step, limit)
    flatten_clump_at(edit pixels, at - step, -step, limit)
  }
}

const scanned_at_once = 64

simd fn largest_difference<T: Level>(a: [T], b: [T]) -> Int {
  require a.size == b.size

  // No two levels are far enough apart to wrap.
  var largest = i32(0)
  for x in 0..a.size {
    (one, other) = (i32(a[x].steps()), i32(b[x].steps()))
    largest = max(largest, max(one, other) -% min(one, other))
  }

  largest
}

fn flatten_clump_at<T: Level>(edit pixels: [T], start: Int, step: Int, limit: Int) {
  earlier = (pixels.get(start - 2 * step) else return).counts()
  (first, before) = (pixels[start].counts(), pixels[start - step].counts())
  excess = (first - before).abs() - limit
  tolerance = excess / clump_steepness
  if excess <= 0 or (before - earlier).abs() > tolerance { return }

  var is_level = true
  for size in 1..=max_clump {
    // Past the edge of the frame, ground that's too far back to be another clump stands in.
    (end, back) = (start + size * step, start - (max_clump + 1) * step)
    after = (pixels.get(end) else pixels[back]).counts()
    beyond = (pixels.get(end + step) else pixels[back - step]).counts()
    if (after - before).abs() <= tolerance and (after - beyond).abs() <= tolerance {
      is_stuck = is_level
        or are_cliffs(
          Edge { ground: earlier, foot: before, top: first, inner: pixels[start + step].counts() },
          Edge {
            ground: beyond,
            foot: after,
            top: pixels[end - step].counts(),
            inner: pixels[end - 2 * step].counts(),
          },
          limit,
        )
      if not is_stuck { return }

      // A middle one of the four, so that a photon beside the clump isn't spread across it. An
      // average could be half a photon, which only some gains can hold.
      ground = [earlier, before, after, beyond].sorted()[1]
      for i in 0..size { pixels[start + i * step] = T.of_steps(ground * T.per_count) }
      return
    }

    if pixels.get(end) is none { return }
    if (after - first).abs() > tolerance { is_level = false }
  }
}

// Four pixels in a line, from the ground into a clump. The step is from `foot` to `top`.
data Edge { ground: Int, foot: Int, top: Int, inner: Int }

// Returns whether both edges of a clump are too sudden for optics.
fn are_cliffs(first: Edge, last: Edge, limit: Int) -> Bool {
  // Noise can hide the slope at a bead's foot, so we assume one if the clump is shaped like a bead.
  least_slope = if first.keeps_rising() and last.keeps_rising() { limit / 3 } else { 0 }
  first.is_cliff(least_slope, limit) and last.is_cliff(least_slope, limit)
}

fn Edge.keeps_rising(self) -> Bool { @foot < @top < @inner }

// A clump that isn't level could be a small bead, so its edges have to be steeper still.
const cliff_steepness = 12

// A bead's flank rises from flat ground too, but then `inner` is many times higher again.
fn Edge.is_cliff(self, least_slope: Int, limit: Int) -> Bool {
  (slope, rise) = (max(least_slope, (@foot - @ground).abs()), (@top - @foot).abs())
  (cliff_steepness * slope + limit) * max(rise, (@inner - @foot).abs()) < rise * rise
}

// Returns whether a pixel is one of a few bright ones with darkness on both sides. They may be
// stuck at different levels, and then the lowest isn't a gap between photons.
pub fn is_in_clump<T: Level>(row: [T], x: Int, dark: Int, noise: Int) -> Bool {
  lit_above = dark + max(noise, (row[x].counts() - dark) / clump_steepness)
  var left = x, right = x + 1
  while left > 0 and row[left - 1].counts() > lit_above and right - left <= max_clump { left -= 1 }
  while right < row.size and row[right].counts() > lit_above and right - left <= max_clump {
    right += 1
  }

  row[x].counts() > lit_above and right - left <= max_clump
}
