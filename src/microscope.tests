// A simulated microscope, for the other tests.

import random
import ./cleaning
import ./detail { Pyramid }
import ./specks { Frame }

pub const width = 112
pub const height = 100

// A soft spot of light.
pub data Spot { x: F64, y: F64, radius: F64 = 2.0, brightness: F64 = 200.0 }

// Returns spots that are scattered over the view and well beyond it. Each seed is another sample.
pub fn sample(seed: Int) -> List<Spot> {
  var rng = random.new(seed)
  List.filled_by(300, _ => Spot {
    x: rng.float() * F64(2 * width) - F64(width / 2),
    y: rng.float() * F64(2 * height) - F64(height / 2),
    radius: 1.3 + 1.2 * rng.float(),
    brightness: 100.0 + 200.0 * rng.float(),
  })
}

// A bead that far outshines any sample.
pub const marker = [Spot { x: 50.0, y: 50.0, brightness: 20_000.0 }]

// Returns straight fibers that cross the view, each within 25 degrees of one heading.
pub fn fibers(seed: Int, degrees: F64) -> List<Spot> {
  var rng = random.new(seed), spots = List<Spot>()
  for _ in 0..12 {
    (x, y) = (rng.float() * F64(width), rng.float() * F64(height))
    heading = (degrees + 50.0 * rng.float() - 25.0).to_radians()
    for step in -150..150 {
      along = F64(step)
      spots.push(Spot { x: x + along * heading.cos(), y: y + along * heading.sin(), radius: 1.0 })
    }
  }

  spots
}

// The light that falls on each pixel when the spots have moved by (x, y).
pub fn light(spots: [Spot], x: F64 = 0.0, y: F64 = 0.0) -> List<F64> {
  var levels = List.filled(width * height, 0.0)
  for spot in spots {
    for (row, down) in profile(spot.y + y, spot.radius, height) {
      for (column, across) in profile(spot.x + x, spot.radius, width) {
        levels[row * width + column] += spot.brightness * down * across
      }
    }
  }

  levels
}

fn profile(center: F64, radius: F64, size: Int) -> List<(Int, F64)> {
  first = (center - 4.0 * radius).to_int_clamped(0, size)
  end = (center + 4.0 * radius + 1.0).to_int_clamped(0, size)
  List.filled_by(end - first, i => {
    (first + i, (-0.5 * ((F64(first + i) - center) / radius).powi(2)).exp())
  })
}

pub fn pattern(level: fn(F64, F64) -> F64) -> List<F64> {
  List.filled_by(width * height, at => level(F64(at % width), F64(at / width)))
}

// Reads the light out, with a camera's offset and its noise.
pub fn expose(levels: [F64], noise: F64, seed: Int) -> List<u16> {
  var rng = random.stream(seed, 1)
  levels.map(level => u16((2000.5 + level + noise * rng.normal()).to_int_clamped(0, 65_535)))
}

// A sparse sample whose spots peak at a few photons.
pub fn dark_sample(seed: Int) -> List<Spot> {
  sample(seed).first_items(80).map(spot => Spot { ..spot, brightness: spot.brightness / 50.0 })
}

// A camera with no noise that reads each photon as `gain` counts, or one that multiplies electrons,
// so that a photon reads that many on average.
pub type Sensor = counting | multiplying

// Reads out light that's measured in photons. A seed gives the same photons on any camera.
pub fn Sensor.expose(self, levels: [F64], background: F64, gain: F64, seed: Int) -> List<u16> {
  var arrivals = random.stream(seed, 2), rng = random.stream(seed, 3)
  levels.map(level => {
    var reading = if self is :counting { 0.0 } else { 500.0 + 10.0 * rng.normal() }
    var time = exponential(edit arrivals)
    while time < level + background {
      reading += if self is :counting { gain } else { gain * exponential(edit rng) }
      time += exponential(edit arrivals)
    }

    u16(reading.round().to_int_clamped(0, 65_535))
  })
}

fn exponential(edit rng: random.Rng) -> F64 { -(1.0 - rng.float()).ln() }

pub fn pyramid(pixels: [u16]) -> Pyramid { cleaning.clean(pixels, width).pyramid() }

pub fn frame_of(spots: [Spot], seed: Int = 1, noise: F64 = 5.0) -> Frame {
  Frame.of(cleaning.clean(expose(light(spots), noise, seed), width))
}

// The light of spots that slid by (x, y) during the exposure, and were in place halfway through.
pub fn smeared(spots: [Spot], x: F64, y: F64) -> List<F64> {
  steps = List.filled_by(8, i => light(spots, x * (F64(i) - 3.5) / 8.0, y * (F64(i) - 3.5) / 8.0))
  List.filled_by(width * height, at => steps.sum(step => step[at]) / 8.0)
}

// The light of spots that spent `share` of the exposure (x, y) away from their place.
pub fn doubled(spots: [Spot], share: F64, x: F64, y: F64) -> List<F64> {
  (first, second) = (light(spots), light(spots, x, y))
  List.filled_by(width * height, at => (1.0 - share) * first[at] + share * second[at])
}
