import random
import ./calibration { steps_per_count }
import ./microscope { Sensor, Spot, dark_sample, light }

const side = 64

fn frame_of(pixel: fn(Int, Int) -> Int) -> List<u16> {
  List.filled_by(side * side, at => u16(pixel(at % side, at / side)))
}

fn is_flat(cleaned: Cleaned) -> Bool { cleaned.plane.values.all(value => value.abs() < 0.01) }

test "hot and dead pixels, small clumps and part of a column all vanish" {
  stuck = each(0, 65_535)
  pixels = frame_of((x, y) => {
    is_stuck = (x, y) == (9, 9) or (x / 2, y / 2) == (10, 15) or (x == 50 and y > 20)
    if is_stuck { stuck } else { 1000 }
  })

  expect is_flat(clean(pixels, side))
}

type Across = Int where 1 <= it <= 4
type Along = Int where 1 <= it <= 40

test "a clump vanishes if it's narrow either way" (across: Across, along: Along) {
  (wide, tall) = each((across, along), (along, across))
  stuck = each(0, 4095)
  pixels = frame_of((x, y) => if 9 <= x < 9 + wide and 7 <= y < 7 + tall { stuck } else { 1000 })
  expect is_flat(clean(pixels, side))
}

// How far a clump is from the nearest edge.
type Inset = Int where 0 <= it <= 6

test "a clump vanishes in and near every corner" (
  wide: Across,
  tall: Across,
  inset: (Inset, Inset),
) {
  (left, top) = (each(inset.0, side - wide - inset.0), each(inset.1, side - tall - inset.1))
  stuck = each(0, 65_535)
  pixels = frame_of((x, y) => {
    if left <= x < left + wide and top <= y < top + tall { stuck } else { 1000 }
  })

  expect is_flat(clean(pixels, side))
}

type Corner = Int where 0 <= it <= 60

test "a clump vanishes though its pixels are stuck at different levels" (
  seed: u16,
  wide: Across,
  tall: Across,
  left: Corner,
  top: Corner,
) {
  var rng = random.new(seed)
  pixels = frame_of((x, y) => {
    stuck = if rng.chance(0.2) { 0 } else { rng.between(2000, 65_535) }
    if left <= x < left + wide and top <= y < top + tall { stuck } else { 1000 }
  })

  expect is_flat(clean(pixels, side))
}

test "so does one whose dead pixels are darker than the ground" {
  clump = [0, 36_630, 0, 8981, 0, 0, 3265, 34_146, 45_927, 0, 17_836, 14_605]
  pixels = frame_of((x, y) => {
    if 34 <= x < 38 and 33 <= y < 36 { clump[(y - 33) * 4 + x - 34] } else { 1000 }
  })

  expect is_flat(clean(pixels, side))
}

test "offsets of rows and columns vanish" {
  expect is_flat(clean(frame_of((x, y) => 1000 + x * 7 % 5 + y * 5 % 3), side))
}

type Gain = Int where 2 <= it <= 2500
type Halvings = Int where 0 <= it <= 10

fn expect_only_scaled(seed: Int, gain: Int, halvings: Int) {
  (levels, background) = (light(dark_sample(seed)), 1.0 / (2.0).powi(halvings))
  plain = clean(Sensor.counting.expose(levels, background, 1.0, seed), microscope.width)
  scaled = clean(Sensor.counting.expose(levels, background, F64(gain), seed), microscope.width)
  for at, value in plain.plane.values {
    expect F64(scaled.plane.values[at] / F32(gain)).is_near(F64(value), 1.0)
  }

  if plain.pyramid().has_detail() { expect scaled.pyramid().has_detail() }
}

test "gain only scales a cleaned frame, and loses no detail" (
  seed: u16,
  gain: Gain,
  halvings: Halvings,
) {
  expect_only_scaled(seed, gain, halvings)
}

test "even where a clump is filled in between one photon and none" {
  (seed, halvings) = each((604, 7), (16_292, 8))
  expect_only_scaled(seed, 2, halvings)
}

type HighGain = Int where 10 <= it <= 1000

test "a dark frame keeps its photons, and loses the stuck pixels that are far above one" (
  seed: u16,
  sensor: Sensor,
  gain: HighGain,
) {
  photons = sensor.expose(light(dark_sample(seed)), 0.01, F64(gain), seed)
  var pixels = copy photons, rng = random.new(seed)
  for _ in 0..60 {
    pixels[rng.below(pixels.size)] = u16(rng.between(600 + 30 * gain, 65_535))
  }

  plane = clean(pixels, microscope.width).plane
  var truth = without_strays(photons, microscope.width, 65_535)
  remove_stripes(edit truth)
  expect plane.values.all(value => F64(value) < 100.0 + 20.0 * F64(gain))

  // Nearly every pixel of about one photon should read what it did.
  errors = List
    .filled_by(truth.values.size, at => at)
    .filter(at => 0.7 <= F64(truth.values[at]) / F64(gain) <= 1.5)
    .map(at => F64(plane.values[at] - truth.values[at]).abs() / F64(gain))
  expect errors.count(error => error < 0.5) >= errors.size * 9 / 10
}

type Tenths = Int where 10 <= it <= 60

test "a brighter sample doesn't make a photon seem larger than the gain" (
  seed: u16,
  gain: Gain,
  peak: Tenths,
) {
  spots = microscope.sample(seed).map(spot => Spot { ..spot, brightness: F64(peak) / 10.0 })
  background = each(0.01, 0.1, 0.3)
  pixels = Sensor.counting.expose(light(spots), background, F64(gain), seed)
  expect clean(pixels, microscope.width).photon <= gain
}

test "nor do the few deepest dips, where photons make the spread" {
  spots = microscope.sample(255).map(spot => Spot { ..spot, brightness: 2.5 })
  expect clean(Sensor.counting.expose(light(spots), 0.1, 4.0, 255), microscope.width).photon <= 4
}

type Pedestal = Int where -190_000 <= it <= 190_000

test "corrected readings are cleaned as raw ones are, however far outside their range" (
  seed: u16,
  sensor: Sensor,
  gain: HighGain,
  pedestal: Pedestal,
) {
  var raw = sensor.expose(light(dark_sample(seed)), 0.01, F64(gain), seed), rng = random.new(seed)
  for _ in 0..60 { raw[rng.below(raw.size)] = 65_535 }
  clump = rng.below(raw.size - 4 * microscope.width)
  for i in 0..16 { raw[clump + i / 4 * microscope.width + i % 4] = 60_000 }
  corrected = raw.map(reading => i32((pedestal + reading) * steps_per_count))
  (plain, moved) = (clean(raw, microscope.width), clean(corrected, microscope.width))
  expect (moved.photon, moved.residue) == (plain.photon, plain.residue)
  for at, value in plain.plane.values { expect moved.plane.values[at].is_near(value, 0.5) }
}

test "a corrected reading keeps its part of a count" {
  pixels = List.filled_by(side * side, at => i32((at % side + at / side) % 2 * steps_per_count / 2))
  expect clean(pixels, side).plane.values.all(value => value.abs() == 0.25)
}
