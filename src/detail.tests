import random
import ./microscope { Sensor, expose, height, light, pattern, pyramid, sample, width }
import ./stuck { Repairs }

type Noise = Int where 0 <= it <= 400

test "a sample has detail, even when it's as faint as the noise" (seed: u16) {
  expect pyramid(expose(light(sample(seed)), each(0.0, 10.0, 60.0), seed)).has_detail()
}

test "a sample that's lost in noise has none" (seed: u16) {
  expect not pyramid(expose(light(sample(seed)), 500.0, seed)).has_detail()
}

test "the noise is measured, and taken out of every band" {
  for band in pyramid(expose(light([]), 50.0, 1)).bands {
    variance = band.detail.noise * F64(band.detail.cell * band.detail.cell)
    expect variance.sqrt().is_near(50.0, 2.0)
    expect band.detail.signal.power.abs() < 0.2 * band.detail.noise * unit_noise.power
  }
}

test "an empty view has no detail, however it's lit" (seed: u16, noise: Noise) {
  lighting = each(
    light([]),
    pattern((x, y) => 90.0 * x + 40.0 * y),
    pattern((x, y) => 9000.0 * (-((x - 50.0).powi(2) + (y - 45.0).powi(2)) / 9000.0).exp()),
  )

  expect not pyramid(expose(lighting, F64(noise + 2), seed)).has_detail()
}

fn stuck_pixels_on_stripes(seed: Int, noise: Int) -> Pyramid {
  var rng = random.new(seed)
  offsets = List.filled_by(300, _ => 100.0 * rng.normal())
  stripes = pattern((x, y) => offsets[x.to_int_clamped()] + offsets[150 + y.to_int_clamped()])
  var pixels = expose(stripes, F64(noise), seed)
  for _ in 0..40 {
    pixels[rng.below(pixels.size)] = if rng.chance(0.5) { 0 } else { 65_535 }
  }

  pyramid(pixels)
}

test "stuck pixels and camera stripes aren't detail" (seed: u16, noise: Noise) {
  expect not stuck_pixels_on_stripes(seed, noise).has_detail()
}

test "nor is what's left where a stuck pixel was filled in across the stripes" {
  seed = each(455, 706, 43_548, 50_122, 50_234, 50_367, 55_596)
  expect not stuck_pixels_on_stripes(seed, each(0, 2, 10)).has_detail()
}

type Flaw = flawless | clumps | listed_block

// A view with no sample, only stray photons that land on `percent` of the pixels.
fn stray_photons(sensor: Sensor, gain: Int, percent: Int, flaw: Flaw, seed: Int) -> Pyramid {
  var pixels = sensor.expose(light([]), F64(percent) / 100.0, F64(gain), seed)
  var works = List.filled(width * height, true)
  for at in 0..pixels.size {
    (x, y) = (at % width, at / width)
    match flaw {
      :flawless => {}
      :clumps => if 8 <= x % 16 < 12 and 8 <= y % 16 < 12 { pixels[at] = 65_535 }
      :listed_block => if 40 <= x < 52 and 30 <= y < 42 { works[at] = false }
    }
  }

  pyramid(Repairs.new(width, works).apply(pixels))
}

test "photons that meet by chance aren't detail" {
  expect not stray_photons(:multiplying, 1000, 8, :flawless, each(227, 247)).has_detail()
}

test "nor is a photon beside stuck pixels, once they've been filled in" {
  expect not stray_photons(each(Sensor.all), 1000, 2, :clumps, 5).has_detail()
  expect not stray_photons(each(Sensor.all), 1000, 2, :listed_block, 13).has_detail()
}

type Gain = Int where 1 <= it <= 1000
type Percent = Int where 0 <= it <= 15

test "an empty dark view has no detail, on any camera" (
  seed: u16,
  sensor: Sensor,
  gain: Gain,
  percent: Percent,
) {
  expect not stray_photons(sensor, gain, percent, each(Flaw.all), seed).has_detail()
}

type Degrees = Int where 0 <= it < 180

test "stripes and a straight edge can't fix a shift along themselves" (angle: Degrees) {
  (sin, cos) = (F64(angle).to_radians().sin(), F64(angle).to_radians().cos())
  stripes = pattern((x, y) => 900.0 * ((x * cos + y * sin) / 2.0).sin())
  edge = pattern((x, y) => 900.0 * (((x - 56.0) * cos + (y - 50.0) * sin) / 2.0).tanh())
  expect not pyramid(expose(each(stripes, edge), 5.0, angle)).has_detail()
}
