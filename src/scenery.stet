// Compares what two images have besides their brightest features. A correlation hears little but
// the brightest feature, so any two views that each have a bright speck fit well where the specks
// meet.

import ./detail { Band, Pyramid, samples_in }
import ./geometry { Offset, Shift }
import ./plane { Area, Plane, add_scaled, in_common }
import ./search

// Returns whether either image has detail that the other lacks, once its brightest features are
// left out. The frame fits at `offset`, and `contrast` is how strong its detail is there.
// `many_fit` says that it has many features, which were heard when it was placed.
pub fn differs(
  frame: Pyramid,
  reference: Pyramid,
  offset: Offset,
  contrast: F64,
  many_fit: Bool,
) -> Bool {
  for level, band in frame.bands {
    if differs_in(band, reference.bands[level], offset, contrast, many_fit) { return true }
  }

  false
}

// Two images have to share this much of their detail.
const min_shared = 0.4

fn differs_in(seen: Band, known: Band, offset: Offset, contrast: F64, many_fit: Bool) -> Bool {
  (here, there) = lined_up(seen, known, offset)
  tiles = tiles_of(unstreaked(here), unstreaked(there), tile_side)
  (seen_noise, known_noise) = (seen.detail.noise_power(), known.detail.noise_power())

  // We can't tell how many features are too bright, so we try leaving out every number of tiles.
  var product = 0.0, seen_power = 0.0, known_power = 0.0, count = 0.0
  for tile in tiles.sorted_by(tile => tile.seen + contrast * tile.known) {
    product += tile.product
    seen_power += tile.seen
    known_power += tile.known
    count += 1.0

    // Then neither a few odd tiles nor a stray particle may speak for the rest.
    quarter = F64(tiles.size) / 4.0
    if many_fit and not max(6.0, quarter) <= count <= 3.0 * quarter { continue }

    signal = max(seen_power / count - seen_noise, contrast * (known_power / count - known_noise))
    noise = max(seen_noise, contrast * known_noise)
    is_clear = signal > noise * detail.least_signal(count * samples_in(square(tile_side)))
    if is_clear and contrast.sqrt() * product / count < min_shared * signal { return true }
  }

  false
}

// Returns whether more than two spots show in both images, when the frame lies at `offset`.
pub fn shares_three_spots(frame: Pyramid, reference: Pyramid, offset: Offset) -> Bool {
  for level, band in frame.bands {
    if shares_three_spots_in(band, reference.bands[level], offset) { return true }
  }

  false
}

// The shift is known, so this needs less than a peak that was searched for.
const shared_significance = 4.5

// Takes out the two strongest spots, and asks whether what's left still correlates. The others
// needn't stand out one by one, as in a faint sample they don't.
fn shares_three_spots_in(seen: Band, known: Band, offset: Offset) -> Bool {
  (here, there) = lined_up(seen, known, offset)
  if min(here.width, here.height) <= corner_side { return false }

  var tiles = tiles_of(corners(here), corners(there), small_tile_side)
  for _ in 0..2 {
    spot = tiles.max_by(tile => tile.product) else return false
    tiles.retain(tile => not tile.may_be_part_of(spot, seen.detail.cell))
  }

  // A corner has the noise of four cells.
  count = F64(tiles.size)
  seen_power = max(tiles.sum(tile => tile.seen), 4.0 * count * seen.detail.noise_power())
  known_power = max(tiles.sum(tile => tile.known), 4.0 * count * known.detail.noise_power())
  samples = count * samples_in(square(small_tile_side))
  tiles.sum(tile => tile.product) * samples.sqrt()
    > shared_significance * (seen_power * known_power).sqrt()
}

// Returns about how many tiles the correlation of two bands comes from. A spot fills one or two.
pub fn tiles_that_match(seen: Plane, known: Plane, shift: Shift) -> F64 {
  area = known.overlap(shift)
  (here, there) = in_common(seen, area.moved(shift), known, area)
  products = tiles_of(here, there, small_tile_side).map(tile => tile.product)
  squares = products.sum(product => product * product)
  if squares > 0.0 { products.sum().powi(2) / squares } else { 0.0 }
}

// A spot has a core, in which it may be as strong as anywhere, and beyond that its power falls
// tenfold with each step. That allows for a standard deviation of 6 pixels, and for the filters.
fn Tile.may_be_part_of(self, spot: Tile, cell: Int) -> Bool {
  (core, step) = (F64(8 + 9 * cell), F64(2 + 2 * cell))
  distance = F64(cell) * F64(@area.left - spot.area.left).hypot(F64(@area.top - spot.area.top))
  distance <= core
    or @seen + @known <= (spot.seen + spot.known) * (0.1).pow((distance - core) / step)
}

// About half the width of a feature, in cells.
const corner_side = 3

// Returns the difference between the diagonals of each small square. The dark cross through a very
// bright spot has none, where even the little that `unstreaked` leaves would pass for more spots.
fn corners(plane: Plane) -> Plane {
  var out = Plane.new(plane.width - corner_side, plane.height - corner_side)
  for y in 0..out.height {
    (upper, lower) = (plane.row(y), plane.row(y + corner_side))
    for x, edit value in out.row(y) {
      value = upper[x] - upper[x + corner_side] - lower[x] + lower[x + corner_side]
    }
  }

  out.mask = plane.mask.map(shown => shown.squares(corner_side + 1))
  out
}

// Returns the parts of two bands that show the same part of the sample.
fn lined_up(seen: Band, known: Band, offset: Offset) -> (Plane, Plane) {
  shift = offset.in_cells(seen.detail.cell).rounded()
  area = known.plane.overlap(shift)
  in_common(seen.plane, area.moved(shift), known.plane, area)
}

// In cells. The first is about the size of one feature.
const tile_side = 8
const small_tile_side = 4

fn square(side: Int) -> Area { Area { left: 0, top: 0, width: side, height: side } }

// The means, over one tile, of the two images' product and of their squares.
data Tile { area: Area, product: F64, seen: F64, known: F64 }

// Returns the tiles that are wholly shown. The two planes have the same mask.
fn tiles_of(seen: Plane, known: Plane, side: Int) -> List<Tile> {
  across = seen.width / side
  areas = List.filled_by(across * (seen.height / side), i => {
    square(side).moved(Shift { x: i % across * side, y: i / across * side })
  })

  areas.filter(area => seen.shows(area)).map(area => {
    var sums = [0.0; 3]
    for y in 0..side {
      for k, sum in search.row_products(seen.row_in(area, y), known.row_in(area, y)) {
        sums[k] += F64(sum) / F64(area.size())
      }
    }

    Tile { area, product: sums[0], seen: sums[1], known: sums[2] }
  })
}

// Removing stripes leaves a dark cross through each bright feature, which would match wherever the
// feature does. This returns a plane without them.
fn unstreaked(take plane: Plane) -> Plane {
  var out = plane
  for y in 0..out.height {
    usual = rough_median(out, y * out.width, 1, out.width)
    for edit value in out.row(y) { value -= usual }
  }

  columns = List.filled_by(out.width, x => rough_median(out, x, out.width, out.height))
  for y in 0..out.height { add_scaled(columns, -1.0, edit out.row(y)) }
  out
}

// Samples the shown cells of one row or column, which has `size` cells that are `step` apart.
fn rough_median(plane: Plane, start: Int, step: Int, size: Int) -> F32 {
  values = List
    .filled_by(63, i => start + i * size / 63 * step)
    .filter(at => plane.mask?.values[at] != 0)
    .map(at => plane.values[at])
  if values.is_empty() { 0.0 } else { values.sorted_by(it => it)[values.size / 2] }
}
