// Compares the dimmer parts of two images. A correlation hears little but the brightest feature, so
// any two views that each have a bright speck fit well where the specks meet.

import ./detail { Band, Pyramid, samples_in }
import ./geometry { Offset, Shift }
import ./plane { Area, Plane, add_scaled, in_common }
import ./search

// Returns whether either image has detail that the other lacks, once its brightest features are
// left out. The frame fits at `offset`, and `contrast` is how strong its detail is there.
// `many_fit` says that it has many features, which were heard when it was placed.
pub fn differs(
  frame: Pyramid,
  reference: Pyramid,
  offset: Offset,
  contrast: F64,
  many_fit: Bool,
) -> Bool {
  for level, band in frame.bands {
    if differs_in(band, reference.bands[level], offset, contrast, many_fit) { return true }
  }

  false
}

// Two images have to share this much of their detail.
const min_shared = 0.4

fn differs_in(seen: Band, known: Band, offset: Offset, contrast: F64, many_fit: Bool) -> Bool {
  shift = offset.times(1.0 / F64(seen.detail.cell)).rounded()
  area = known.plane.overlap(shift)
  (here, there) = in_common(seen.plane, area.moved(shift), known.plane, area)
  tiles = tiles_of(unstreaked(here), unstreaked(there))
  (seen_noise, known_noise) = (seen.detail.noise_power(), known.detail.noise_power())

  // We can't tell how many features are too bright, so we try leaving out every number of tiles.
  var sum = Tile {}, count = 0.0
  for tile in tiles.sorted_by(tile => tile.seen + contrast * tile.known) {
    sum = Tile {
      product: sum.product + tile.product,
      seen: sum.seen + tile.seen,
      known: sum.known + tile.known,
    }

    count += 1.0

    // Then neither a few odd tiles nor a stray particle may speak for the rest.
    quarter = F64(tiles.size) / 4.0
    if many_fit and not max(6.0, quarter) <= count <= 3.0 * quarter { continue }

    signal = max(sum.seen / count - seen_noise, contrast * (sum.known / count - known_noise))
    noise = max(seen_noise, contrast * known_noise)
    is_clear = signal > noise * detail.least_signal(count * samples_in(whole_tile))
    if is_clear and contrast.sqrt() * sum.product / count < min_shared * signal { return true }
  }

  false
}

// About the size of one feature, in cells.
const tile_side = 8
const whole_tile = Area { left: 0, top: 0, width: tile_side, height: tile_side }

// The means, over one tile, of the two images' product and of their squares.
data Tile { product: F64 = 0.0, seen: F64 = 0.0, known: F64 = 0.0 }

// Returns the tiles that are wholly shown. The two planes have the same mask.
fn tiles_of(seen: Plane, known: Plane) -> List<Tile> {
  across = seen.width / tile_side
  areas = List.filled_by(across * (seen.height / tile_side), i => {
    whole_tile.moved(Shift { x: i % across * tile_side, y: i / across * tile_side })
  })

  areas.filter(area => seen.shows(area)).map(area => {
    var sums = [0.0; 3]
    for y in 0..tile_side {
      for k, sum in search.row_products(seen.row_in(area, y), known.row_in(area, y)) {
        sums[k] += F64(sum) / F64(area.size())
      }
    }

    Tile { product: sums[0], seen: sums[1], known: sums[2] }
  })
}

// Removing stripes leaves a dark cross through each bright feature, which would match wherever the
// feature does. This returns a plane without them.
fn unstreaked(take plane: Plane) -> Plane {
  var out = plane
  for y in 0..out.height {
    usual = rough_median(out, y * out.width, 1, out.width)
    for edit value in out.row(y) { value -= usual }
  }

  columns = List.filled_by(out.width, x => rough_median(out, x, out.width, out.height))
  for y in 0..out.height { add_scaled(columns, -1.0, edit out.row(y)) }
  out
}

// Samples the shown cells of one row or column, which has `size` cells that are `step` apart.
fn rough_median(plane: Plane, start: Int, step: Int, size: Int) -> F32 {
  values = List
    .filled_by(63, i => start + i * size / 63 * step)
    .filter(at => plane.mask?.values[at] != 0)
    .map(at => plane.values[at])
  if values.is_empty() { 0.0 } else { values.sorted_by(it => it)[values.size / 2] }
}
