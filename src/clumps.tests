import random
import ./microscope { Sensor, Spot, light }

const side = 64

test "a small bright bead isn't taken for a clump" {
  (center, radius) = (each(30.0, 30.25, 30.5, 0.0, 1.25, 62.5), each(0.8, 1.0, 2.0))
  bead = List.filled_by(side * side, at => {
    distance = (F64(at % side) - center).hypot(F64(at / side) - center) / radius
    u16((50_000.0 * (-0.5 * distance * distance).exp()).to_int_clamped())
  })

  var pixels = copy bead
  flatten_clumps(edit pixels, each(1, side), 3)
  expect pixels == bead
}

test "nor is a noisy one, however sharp or bright, and wherever it lies between the pixels" {
  var lost = 0
  for seed in 0..200 {
    var rng = random.new(seed)
    beads = List.filled_by(9 * 8, i => Spot {
      x: F64(8 + 12 * (i % 9)) + rng.float(),
      y: F64(8 + 12 * (i / 9)) + rng.float(),
      radius: 0.8 + 0.2 * rng.float().powi(4),
      brightness: 100.0 * (10.0).pow(rng.float()),
    })

    pixels = Sensor.counting.expose(light(beads), 2.0, 1.0, seed)
    for step in [1, microscope.width] {
      var flattened = copy pixels
      flatten_clumps(edit flattened, step, 9)
      lost += beads.count(bead => {
        top = (bead.y + 0.5).to_int_clamped() * microscope.width + (bead.x + 0.5).to_int_clamped()
        flattened[top] != pixels[top]
      })
    }
  }

  expect lost == 0
}
