// Finds the few features that are far brighter than the rest. A correlation hears little else, so
// loose debris or a marker bead would outvote the whole sample.

import ./cleaning { Cleaned }
import ./detail { Pyramid }
import ./mask { Mask }
import ./plane { Plane }

// A cleaned plane, and its bands.
pub data Image { plane: Plane, pyramid: Pyramid }

// Its images are shared with the reference that it starts, or the run that it extends.
pub data Frame {
  whole: Frozen<Image>,

  // The frame with its specks hidden, if it has any.
  without_specks: Frozen<Image>?,

  // About how many features stand well out from the noise, besides the specks.
  features: Int,
}

pub fn Frame.of(take cleaned: Cleaned) -> Frame {
  half = cleaned.plane.halved()
  quarter = half.halved()
  surveys = [Survey.of(half, 2), Survey.of(quarter, 4), Survey.of(quarter.halved(), 8)]
  without_specks = hiding_specks(cleaned.plane, surveys).map(shown => {
    var rest = copy cleaned
    rest.plane.hide_and_level(shown)
    image_of(rest)
  })

  var frame = Frame { whole: image_of(cleaned), without_specks, features: 0 }

  // In the coarsest survey a feature's four corners are in tiles apart, and would each count.
  for survey in surveys[..2] {
    frame.features = max(frame.features, survey.clear_features(frame.noise()))
  }

  frame
}

fn image_of(take cleaned: Cleaned) -> Frozen<Image> {
  Frozen.of(Image { pyramid: cleaned.pyramid(), plane: take cleaned.plane })
}

pub fn Frame.has_specks(self) -> Bool { @without_specks is not none }

// Returns all of the frame but its specks.
pub fn Frame.dim(self) -> read Frozen<Image> {
  if @without_specks is some(rest) { rest } else { @whole }
}

// Returns the variance of one pixel, away from the specks.
pub fn Frame.noise(self) -> F64 { @dim().pyramid.bands[0].detail.noise }

// Returns whether the dimmer features are enough to go by.
pub fn Frame.is_rich(self) -> Bool { @features >= rich_rank and @dim().pyramid.has_detail() }

// Returns whether there are so many features that one which blinks or moves makes no difference.
pub fn Frame.has_many_features(self) -> Bool { @features >= 44 }

// A speck at the edge can leave a streak that outshines the sample.
pub fn Frame.has_detail(self) -> Bool { @is_rich() or @whole.pyramid.has_detail() }

// A speck is this many times as strong as the feature of this rank. A broad one has four corners,
// which may each count as a feature.
const speck_strength = 2.5
const usual_rank = 8

// Specks that have less of all the features' power than this can't outvote the others.
const harmless_share = 0.1

// In a rich frame the feature of this rank is clear too, so losing one or two makes no new specks.
const rich_rank = 12

// In camera pixels.
const tile_side = 8

// The features of one size in a frame, which has been binned to cells of `cell` pixels.
data Survey {
  cell: Int,

  // The strongest corner in each tile. A corner is the difference between the diagonals of a square
  // of 3 by 3 cells, so stripes and slopes have none.
  tiles: Plane,

  // The tiles that are stronger than those around them, strongest first.
  features: List<F32>,
}

fn Survey.of(binned: Plane, cell: Int) -> Survey {
  tiles = strongest_corners(binned, tile_side / cell)
  var features = List<F32>()
  for y in 0..tiles.height {
    for x, strength in tiles.row(y) {
      if is_summit(tiles, x, y) { features.push(strength) }
    }
  }

  Survey { cell, tiles, features: features.sorted_by(strength => -strength) }
}

// A corner belongs to the tile that its middle cell is in.
simd fn strongest_corners(binned: Plane, cells: Int) -> Plane {
  var tiles = Plane.new(binned.width.ceil_div(cells), binned.height.ceil_div(cells))
  var columns = List.filled(tiles.width * cells, F32(0))
  width = binned.width - 2
  shown = binned.mask.map(it => it.squares(3)) else Mask.new(width, binned.height - 2)
  for row in 0..tiles.height {
    columns.fill(0)
    for y in max(1, row * cells)..min(binned.height - 1, (row + 1) * cells) {
      (above, below, weights) = (binned.row(y - 1), binned.row(y + 1), shown.row(y - 1))
      for x in 0..width {
        corner = F32(weights[x]) * (above[x] - above[x + 2] - below[x] + below[x + 2]).abs()
        columns[x + 1] = if corner > columns[x + 1] { corner } else { columns[x + 1] }
      }
    }

    for x, edit tile in tiles.row(row) {
      for corner in columns[x * cells..(x + 1) * cells] { tile = max(tile, corner) }
    }
  }

  tiles
}

fn is_summit(tiles: Plane, x: Int, y: Int) -> Bool {
  strength = tiles.row(y)[x]
  for row in max(0, y - 1)..min(tiles.height, y + 2) {
    around = tiles.row(row)[max(0, x - 1)..min(tiles.width, x + 2)]
    if around.any(other => other > strength) { return false }
  }

  strength > 0.0
}

// `noise` is the variance of one pixel.
fn Survey.clear_features(self, noise: F64) -> Int {
  least = detail.significance * 2.0 * noise.sqrt() / F64(@cell)
  most = @speck_limit() else F32.infinity()
  @features.count(strength => F64(strength) > least and strength <= most)
}

// Returns the strength beyond which a tile is part of a speck, or none if there are no specks.
fn Survey.speck_limit(self) -> F32? {
  limit = speck_strength * try @features.get(usual_rank - 1)
  in_specks = @features.sum(strength => if strength > limit { F64(strength).powi(2) } else { 0.0 })
  in_all = @features.sum(strength => F64(strength).powi(2))
  if in_specks > harmless_share * in_all { limit } else { none }
}

// Returns a mask for the plane that also hides its specks, if it has any.
fn hiding_specks(plane: Plane, surveys: [Survey]) -> Mask? {
  if surveys.all(survey => survey.speck_limit() is none) { return none }

  var shown = plane.mask else Mask.new(plane.width, plane.height)
  for survey in surveys {
    limit = survey.speck_limit() else continue
    for at, strength in survey.tiles.values {
      if strength <= limit { continue }
      (left, right) = span_of(at % survey.tiles.width, plane.width)
      (top, bottom) = span_of(at / survey.tiles.width, plane.height)
      for y in top..bottom { shown.row(y)[left..right].fill(0) }
    }
  }

  shown
}

// Returns the pixels that a tile stands for, along one axis. The outermost tiles may have no
// corner, so their neighbors stand for them too.
fn span_of(tile: Int, size: Int) -> (Int, Int) {
  (start, end) = (tile * tile_side, (tile + 1) * tile_side)
  (if start <= tile_side { 0 } else { start }, if size - end < 2 * tile_side { size } else { end })
}
