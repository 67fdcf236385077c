import ./microscope { expose, light, pattern, pyramid, sample }

type Distance = Int where -20 <= it <= 20

fn view(seed: Int, x: F64, y: F64) -> Pyramid {
  pyramid(expose(light(sample(seed), x, y), 10.0, seed + (100.0 * x + y).to_int_clamped()))
}

// The plain version tries every shift of the finest band, one pixel at a time.
fn plain_best_shift(frame: Plane, reference: Plane, reach: Int) -> Shift {
  var best = Shift {}, best_score = -1.0
  for down in -reach..=reach {
    for right in -reach..=reach {
      var ab = 0.0, aa = 0.0, bb = 0.0
      for y in max(0, -down)..min(frame.height, frame.height - down) {
        for x in max(0, -right)..min(frame.width, frame.width - right) {
          a = F64(frame.values[(y + down) * frame.width + x + right])
          b = F64(reference.values[y * frame.width + x])
          (ab, aa, bb) = (ab + a * b, aa + a * a, bb + b * b)
        }
      }

      score = ab / (aa * bb).sqrt()
      if score > best_score { (best, best_score) = (Shift { x: right, y: down }, score) }
    }
  }

  best
}

test "coarse to fine finds what trying every shift does" (seed: u8) {
  (frame, reference) = (view(seed, F64(seed % 9) - 4.3, F64(seed % 7) - 2.8), view(seed, 0.0, 0.0))
  peaks = find_peaks(frame, reference, 0, Shift {}, 6)
  expect peaks[0].cell == plain_best_shift(frame.bands[0].plane, reference.bands[0].plane, 6)
}

test "a shift is found to a fraction of a pixel, in either band" (
  seed: u8,
  x: Distance,
  y: Distance,
) {
  (true_x, true_y) = (F64(x) + 0.3, F64(y) - 0.4)

  // Removing stripes takes a little of the sample too, and not the same part in both views. That
  // shows in the coarse band of a small frame, which is held to the error that we call confident.
  (level, cell, error) = each((0, 1.0, 0.2), (1, 2.0, 0.35))
  peaks = find_peaks(view(seed, true_x, true_y), view(seed, 0.0, 0.0), level, Shift {}, 0)
  expect peaks.size == 1
  found = peaks[0].top.times(cell)
  expect found.x.is_near(true_x, error) and found.y.is_near(true_y, error)
}

test "a shift that stripe removal skews still rounds to the right pixel" {
  peaks = find_peaks(view(243, -17.7, -2.4), view(243, 0.0, 0.0), 1, Shift {}, 0)
  expect peaks[0].top.times(2.0).rounded() == Shift { x: -18, y: -2 }
}

test "a longer reach finds a farther shift" {
  peaks = find_peaks(view(1, 36.0, 0.0), view(1, 0.0, 0.0), 0, Shift {}, 36)
  expect peaks[0].cell == Shift { x: 36 }
}

test "a lattice has several peaks" {
  lattice = pyramid(expose(pattern((x, y) => 300.0 * (x / 1.5).sin() * (y / 1.5).sin()), 5.0, 1))
  expect find_peaks(lattice, lattice, 0, Shift {}, 0).size == max_peaks
}
