const side = 12

fn noise_of(sensitivity: fn(Int) -> F64) -> Noise {
  Noise.of(
    side,
    List.filled_by(side * side, at => sensitivity(at % side)),
    List.filled(side * side, true),
  )
}

fn columns(is_shown: fn(Int) -> Bool) -> Mask {
  Mask.of(side - 2, List.filled_by((side - 2) * (side - 2), at => is_shown(at % (side - 2) + 1)))
}

test "even noise goes by the number of pixels" {
  noise = each(Noise {}, noise_of(_ => 1.0), noise_of(_ => 0.5))
  expect noise.evenness(columns(_ => true)) == 1.0
  expect noise.share(columns(x => x <= 3), columns(_ => true)) == 0.3
}

test "two columns of ten at a quarter of the sensitivity have four fifths of the noise" {
  (noise, all) = (noise_of(x => if x <= 2 { 0.25 } else { 1.0 }), columns(_ => true))
  expect noise.deviation(side + 2) == 4.0 and noise.deviation(side + 3) == 1.0
  expect noise.share(columns(x => x > 2), all) == 0.2
  expect noise.share(columns(x => x <= 2), all) == 0.2
  expect noise.evenness(all).is_near(40.0 * 40.0 / (10.0 * 520.0), 1e-9)
  expect noise.evenness(columns(x => x > 2)) == 1.0 and noise.evenness(columns(_ => false)) == 1.0
}
