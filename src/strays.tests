import random
import ./grain { Grain }

const side = 64

test "sparse photons aren't taken for stray pixels" {
  var rng = random.new(1)
  pixels = List.filled_by(side * side, _ => u16(Int(rng.chance(0.05))))
  plane = without_strays(pixels, side, Grain.of(pixels, side).limit)
  for y in 0..plane.height {
    expect plane.row(y) == inner_row(pixels, side, y).map(pixel => F32(pixel))
  }
}
