// Splits a frame into bands from fine to coarse, and measures how much of each is more than noise.

import math
import ./geometry { Shift }
import ./mask { Mask }
import ./plane { Area, Plane, in_common, lane_sums }

// A frame's features of one size, which is about 4 to 9 cells across. Its hidden cells are zero.
pub data Band { plane: Plane, detail: Detail }

fn Band.of(
  take plane: Plane,
  cell: Int,
  noise: Variances,
  texture: Texture,
  residue: F64,
  photon: Int,
) -> Band {
  pixels = F64(cell * cell)
  floor = max(residue / pixels, rounding_noise * F64(photon * photon))
  variance = noise.under(plane, cell, texture) / pixels
  detail = Detail.of(plane, plane.whole(), cell, variance, texture, floor)
  Band { plane, detail }
}

// Measures a frame's band and a reference's, where both show the same part of the sample.
pub fn in_overlap(seen: Band, known: Band, shift: Shift) -> (Detail, Detail) {
  area = known.plane.overlap(shift)
  if not seen.plane.has_gaps() and not known.plane.has_gaps() {
    return (
      seen.detail.for_area(seen.plane, area.moved(shift)),
      known.detail.for_area(known.plane, area),
    )
  }

  (a, b) = in_common(seen.plane, area.moved(shift), known.plane, area)
  (seen.detail.for_area(a, a.whole()), known.detail.for_area(b, b.whole()))
}

// What a camera's noise looks like in one band. Filling in listed pixels makes it smoother.
pub data Texture {
  // What the noise adds to the band's moments, if it's measured as a variance of 1 in each cell.
  unit: Moments = unit_noise,

  // The part of the pixels that work, and so have noise of their own.
  working_share: F64 = 1.0,

  // It's under 1 if correcting has made some pixels noisier than others. Those then decide a sum,
  // as if there were only this part of the samples.
  evenness: F64 = 1.0,
}

// How filling in a camera's listed pixels affects its bands.
pub data Filling {
  textures: [Texture; max_bands] = [Texture {}; max_bands],

  // This hides the broad gaps. What's drawn there is streaked with noise, but it carries the light
  // across, so the cells beside it can be used.
  narrow: Frozen<Mask>? = none,
}

pub fn Filling.new(evenness: F64) -> Filling {
  Filling { textures: [Texture { evenness }; max_bands] }
}

// The finest band is first, and each has cells twice as large as the one before.
pub data Pyramid { bands: List<Band>, filling: Filling }

const max_bands = 4

// A smaller band has too few features to tell one view from another. It may be a thin strip.
pub const min_cells = 32 * 32
const min_cells_across = 16

fn makes_a_band(binned: Plane) -> Bool {
  (width, height) = (binned.width - 2 * margin, binned.height - 2 * margin)
  min(width, height) >= min_cells_across and width * height >= min_cells
}

// `residue` is what cleaning may have left in the plane, as a variance, and `fine_residue` is that
// for the finest band. `photon` is how many counts a photon reads, so that a camera's gain can't
// make a handful of them pass for detail.
pub fn Pyramid.of(
  plane: Plane,
  filling: Filling,
  residue: F64 = 0.0,
  fine_residue: F64 = 0.0,
  photon: Int = 1,
) -> Pyramid {
  noise = Variances.of(plane)
  var narrow = filling.narrow.map(shown => shown.value)
  finest = band_pass(plane, narrow)
  var bands: List<Band> = [Band.of(finest, 1, noise, filling.textures[0], fine_residue, photon)]
  var binned = plane.halved(), cell = 2
  while bands.size < max_bands and makes_a_band(binned) {
    narrow = narrow.map(shown => shown.halved())
    texture = filling.textures[bands.size]
    bands.push(Band.of(band_pass(binned, narrow), cell, noise, texture, residue, photon))
    (binned, cell) = (binned.halved(), cell * 2)
  }

  Pyramid { bands, filling }
}

// Measures one band's texture from frames that hold nothing but noise.
pub fn Texture.of(empty: [Detail], working_share: F64, evenness: F64) -> Texture {
  noise = empty.sum(detail => detail.noise)
  if noise == 0.0 { return Texture { evenness } }

  unit = Moments {
    power: unit_noise.power + empty.sum(detail => detail.signal.power) / noise,
    uu: unit_noise.uu + empty.sum(detail => detail.signal.uu) / noise,
    vv: unit_noise.vv + empty.sum(detail => detail.signal.vv) / noise,
    uv: empty.sum(detail => detail.signal.uv) / noise,
  }

  Texture { unit, working_share, evenness }
}

pub fn Pyramid.has_detail(self) -> Bool { @bands.any(band => band.detail.can_align()) }

// Estimates of a pixel's variance, from each 2 by 2 block of a frame and from them all.
data Variances { blocks: Plane, overall: F64 }

// It goes by the frame's checkerboard pattern, which is too fine for optics to draw.
simd fn Variances.of(plane: Plane) -> Variances {
  var blocks = Plane.new(plane.width / 2, plane.height / 2), sum = 0.0
  for y in 0..blocks.height {
    edit row = blocks.row(y)
    (upper, lower) = (plane.row(2 * y)[..2 * row.size], plane.row(2 * y + 1)[..2 * row.size])
    for x in 0..row.size {
      checker = upper[2 * x] - upper[2 * x + 1] - lower[2 * x] + lower[2 * x + 1]
      row[x] = checker * checker / 4.0
    }

    sum += math.sum(row)
  }

  Variances { overall: sum / F64(blocks.values.size), blocks }
}

// Returns the variance of the pixels that a band shows. If it has gaps, those may be the brightest
// and noisiest part of the frame. If the noise is uneven, its margins may be the quietest.
fn Variances.under(self, band: Plane, cell: Int, texture: Texture) -> F64 {
  if not band.has_gaps() and texture.evenness >= 1.0 { return @overall }

  shown = band.mask else Mask.new(band.width, band.height)
  if cell == 1 { return mean_under(@blocks, shown.halved(), margin / 2) }
  if cell == 2 { return mean_under(@blocks, shown, margin) }

  var binned = @blocks.halved()
  for _ in 2..cell.trailing_zeros() { binned = binned.halved() }
  mean_under(binned, shown, margin)
}

// Returns the mean of the values that a mask shows, when it's laid `inset` from the plane's corner.
simd fn mean_under(plane: Plane, shown: Mask, inset: Int) -> F64 {
  var sum = 0.0
  for y in 0..shown.height {
    (values, weights) = (plane.row(inset + y)[inset..inset + shown.width], shown.row(y))
    sum += lane_sums(values.size, x => [F32(weights[x]) * values[x]])[0]
  }

  sum / F64(max(1, shown.shown()))
}

const smoothing = [F32(0.25), 0.5, 0.25]

// Twice a box of seven, less that box applied twice. Unlike a plain blur it follows a curved
// background exactly, up to a cubic, so uneven lighting doesn't leak into the bands.
const background = in_49ths([-1, -2, -3, 10, 9, 8, 7, 8, 9, 10, -3, -2, -1])

fn in_49ths(numerators: [Int; 13]) -> [F32; 13] {
  var taps = [F32(0); 13]
  for i, numerator in numerators { taps[i] = F32(numerator) / 49.0 }
  taps
}

// The cells that the two filters trim from each edge.
const margin = smoothing.size / 2 + background.size / 2

fn band_pass(plane: Plane, narrow: Mask? = none) -> Plane {
  smooth = plane.filtered(smoothing)
  var band = smooth.filtered(background)
  inner = band.whole().moved(Shift { x: background.size / 2, y: background.size / 2 })
  for y in 0..band.height { subtract_from(smooth.row_in(inner, y), edit band.row(y)) }

  if not plane.has_gaps() and narrow is none { return band }

  // A hidden pixel spoils every cell that the filters reach from it, as the frame's edge does.
  var shown =
    plane.mask.map(it => it.squares(2 * margin + 1)) else Mask.new(band.width, band.height)
  if narrow is some(more) {
    shown.hide_as(more, band.whole().moved(Shift { x: margin, y: margin }))
  }

  // Too few cells tell nothing, and nor do lanes that are too thin to measure a slope in.
  if 4 * shown.halved().shown() < min_cells_across * min_cells_across { shown.values.fill(0) }
  band.hide_and_level(shown)
  band
}

simd fn subtract_from(values: [F32], edit out: [F32]) {
  require values.size == out.size

  for x in 0..out.size { out[x] = values[x] - out[x] }
}

// The mean square of a band's values, and the mean products of its slopes along the diagonals u
// and v. Those say how much the band changes when it's moved in any direction.
pub data Moments { power: F64, uu: F64, vv: F64, uv: F64 }

fn Moments.of(plane: Plane, area: Area) -> Moments {
  var sums = [0.0; 4]
  for y in 0..area.height - 1 {
    for i, sum in row_moments(plane.row_in(area, y), plane.row_in(area, y + 1)) { sums[i] += sum }
  }

  count = F64((area.width - 1) * (area.height - 1))
  [power, uu, vv, uv] = sums

  // A diagonal step is the square root of two cells long.
  Moments { power, uu: uu / 2.0, vv: vv / 2.0, uv: uv / 2.0 }.scaled(1.0 / count)
}

simd fn row_moments(upper: [F32], lower: [F32]) -> [F32; 4] {
  require lower.size == upper.size

  lane_sums(upper.size - 1, x => {
    (u, v) = (lower[x + 1] - upper[x], upper[x + 1] - lower[x])
    [upper[x] * upper[x], u * u, v * v, u * v]
  })
}

// What noise with a variance of 1 adds to a band's moments. It's the filter's energy.
const unit_noise = filter_moments()

fn filter_moments() -> Moments {
  side = 4 * margin + 3
  var impulse = Plane.new(side, side)
  impulse.row(side / 2)[side / 2] = F32(side - 2 * margin - 1)
  response = band_pass(impulse)
  Moments.of(response, response.whole())
}

// Filtering makes neighboring cells alike, so that about this many count as one independent sample.
const cells_per_sample = 6.0

pub fn samples_in(area: Area) -> F64 { F64(area.size()) / cells_per_sample }

// How many standard deviations a measurement must be above what noise gives by chance.
pub const significance = 6.0

// Real noise is never quite independent from pixel to pixel, and in a large frame a slight excess
// would be significant. So detail must also be this large a part of the noise.
const min_signal_to_noise = 0.3

// Stripes can't fix a shift along their length. However bright they are, the weakest direction
// must have this much of the strongest one's detail.
const min_evenness = 0.05

// Rounding to whole counts or photons adds this variance, even to a frame with no other noise.
const rounding_noise = 1.0 / 12.0

// The largest standard error of a shift that we'd call confident, in camera pixels.
const max_error = 0.35

// Locating a peak between cells is off by about this part of a cell, even without noise.
const interpolation_error = 0.05

// What an area of a band holds.
pub data Detail {
  // The moments, less the share that noise accounts for.
  signal: Moments,

  // The variance of one cell's noise, before filtering.
  noise: F64,

  texture: Texture,

  // Detail has to clear this variance too, however little noise there is.
  floor: F64,

  // How many independent samples the area has.
  samples: F64,

  // The side of one cell, in camera pixels.
  cell: Int,
}

// If the plane has gaps, the area has to be all of it.
fn Detail.of(
  plane: Plane,
  area: Area,
  cell: Int,
  noise: F64,
  texture: Texture,
  floor: F64,
) -> Detail {
  require not plane.has_gaps() or area == plane.whole()

  shown = plane.shown_share()
  all = Moments.of(plane, area).scaled(if shown > 0.0 { 1.0 / shown } else { 0.0 })
  signal = Moments {
    power: all.power - noise * texture.unit.power,
    uu: all.uu - noise * texture.unit.uu,
    vv: all.vv - noise * texture.unit.vv,
    uv: all.uv - noise * texture.unit.uv,
  }

  Detail {
    signal,
    noise,
    texture,
    floor,
    samples: shown * texture.working_share * texture.evenness * samples_in(area),
    cell,
  }
}

// Measures an area that has the same noise.
fn Detail.for_area(self, plane: Plane, area: Area) -> Detail {
  Detail.of(plane, area, @cell, @noise, @texture, @floor)
}

// Returns what it would be with the same noise, and only this share of the signal.
pub fn Detail.faded(self, share: F64) -> Detail { Detail { ..self, signal: @signal.scaled(share) } }

// Returns the mean square slope in the weakest direction and in the strongest.
fn Moments.slopes(self) -> (F64, F64) {
  (middle, spread) = ((@uu + @vv) / 2.0, ((@uu - @vv) / 2.0).hypot(@uv))
  (middle - spread, middle + spread)
}

// Returns the mean square slope that a unit of noise has, in the direction where that's most.
fn Texture.slope(self) -> F64 { @unit.slopes().1 }

// Returns whether there's clearly more than noise here, in every direction.
pub fn Detail.is_clear(self) -> Bool {
  (weakest, strongest) = @signal.slopes()

  // A texture is only right for Gaussian noise, so the more that's filled in, the more we ask.
  least = least_signal(@samples) / @texture.working_share
  weakest > least * max(@noise, @floor) * @texture.slope() and weakest > min_evenness * strongest
}

// Returns whether the detail mostly runs one way, as fibers that lie side by side do.
pub fn Detail.runs_one_way(self) -> Bool {
  (weakest, strongest) = @signal.slopes()
  weakest < strongest / 3.0
}

// Returns how large a part of the noise detail must be, to be clear in this many samples.
pub fn least_signal(samples: F64) -> F64 {
  max(min_signal_to_noise, significance * (2.0 / samples).sqrt())
}

// Returns the most of the band's power that noise may account for.
pub fn Detail.noise_power(self) -> F64 { max(@noise, @floor) * @texture.unit.power }

// Predicts the standard error, in camera pixels, of a shift between two frames like this one.
pub fn Detail.shift_error(self) -> F64 {
  if not @is_clear() { return F64.infinity() }

  (slope, _) = @signal.slopes()
  from_noise = @noise * @texture.unit.power * (2.0 * slope + @noise * @texture.slope())
    / (@samples * slope * slope)
  F64(@cell) * (from_noise + interpolation_error * interpolation_error).sqrt()
}

pub fn Detail.can_align(self) -> Bool { @shift_error() <= max_error }

// Returns the part of the band's power that isn't noise, from 0 to 1.
pub fn Detail.signal_share(self) -> F64 {
  if @signal.power <= 0.0 { return 0.0 }
  @signal.power / (@signal.power + @noise * @texture.unit.power)
}

// Returns the least and the greatest ratio of this detail to a clear one, over all directions.
pub fn Detail.contrast_against(self, clear: Detail) -> (F64, F64) {
  (a, b) = (@signal, clear.signal)
  middle = (a.uu * b.vv + a.vv * b.uu - 2.0 * a.uv * b.uv) / (2.0 * b.determinant())

  // When the two ratios are equal, rounding can take this just below zero.
  spread = max(0.0, middle * middle - a.determinant() / b.determinant()).sqrt()
  (middle - spread, middle + spread)
}

fn Moments.determinant(self) -> F64 { @uu * @vv - @uv * @uv }

pub fn Moments.scaled(self, factor: F64) -> Moments {
  Moments { power: factor * @power, uu: factor * @uu, vv: factor * @vv, uv: factor * @uv }
}
